// The Vietnamese for the words that a declaration uses.
import ./english { capitalized, list }
import ./rules/audience { Age, Audience, Region, bands }
import ./rules/practice { Kind, Partner, Purpose }

pub table kind_label(kind: Kind) -> Str {
  :real_name        => "Tên"
  :email            => "Địa chỉ email"
  :phone            => "Số điện thoại"
  :player_id        => "Mã người chơi"
  :friends          => "Danh sách bạn bè"
  :rough_location   => "Vị trí ước chừng"
  :precise_location => "Vị trí chính xác"
  :ad_id            => "Mã quảng cáo"
  :device_id        => "Mã thiết bị"
  :gameplay         => "Hoạt động trong trò chơi"
  :ad_activity      => "Tương tác với quảng cáo"
  :purchases        => "Lịch sử mua hàng"
  :crashes          => "Dữ liệu sự cố"
}

pub table purpose_label(purpose: Purpose) -> Str {
  :features    => "Tính năng trò chơi"
  :accounts    => "Đăng nhập"
  :analytics   => "Phân tích"
  :advertising => "Quảng cáo"
  :targeting   => "Cá nhân hóa quảng cáo"
  :security    => "Chống gian lận"
}

table place(region: Region) -> Str {
  :vietnam   => "Việt Nam"
  :europe    => "châu Âu"
  :usa       => "Hoa Kỳ"
  :elsewhere => "các khu vực khác"
}

table age_group(age: Age) -> Str {
  :child => "trẻ em"
  :teen  => "thiếu niên"
  :adult => "người lớn"
}

fn places(regions: [Region]) -> Text {
  match Region.all.filter(it => not regions.has(it)) {
    [] => "ở mọi nơi"
    [missing] if missing != :elsewhere => "ở ngoài {place(missing)}"
    else => "ở {list(regions.map(it => "{place(it)}"), conjunction: "và")}"
  }
}

fn age_groups(ages: [Age]) -> Text {
  if ages.size == Age.all.size { return "mọi lứa tuổi" }
  list(ages.map(it => "{age_group(it)}"), conjunction: "và")
}

pub fn players(audiences: [Audience]) -> Text {
  if Audience.all.all(it => audiences.has(it)) { return "Mọi người chơi" }
  phrases = bands(audiences).map(band => "{age_groups(band.ages)} {places(band.regions)}")
  capitalized(phrases.join("; "))
}

pub fn company(partner: Partner) -> Text {
  claim result == partner.name + if partner.is_abroad { " (ngoài Việt Nam)" } else { "" }

  if partner.is_abroad { "{partner.name} (ngoài Việt Nam)" } else { partner.name }
}

pub fn totals(collected: Int, shared: Int) -> Text {
  if collected == 0 { return "Trò chơi này không thu thập dữ liệu người chơi." }
  sharing = if shared == 0 { "không chia sẻ loại nào" } else { "chia sẻ {shared} loại" }
  "Trò chơi này thu thập {collected} loại dữ liệu người chơi và {sharing} với công ty khác."
}

pub const terms =
  "Trong bản kê khai này, trẻ em là người dưới 13 tuổi, thiếu niên từ 13 đến 17 tuổi, "
    + "người lớn từ 18 tuổi trở lên. Các khu vực khác là mọi nơi ngoài Việt Nam, châu Âu và Hoa Kỳ. "
    + "Dữ liệu được coi là chia sẻ khi một công ty khác nhận để dùng cho mục đích riêng."

expect players([:vn_child, :us_child, :vn_teen, :us_teen])
  == "Trẻ em và thiếu niên ở Việt Nam và Hoa Kỳ"

expect players(Region.europe.audiences()) == "Mọi lứa tuổi ở châu Âu"
