import ./rules/flows { Flow }
import ./rules/practice { Partner, Practice }
import ./testing/sample_games { date }

// The claims say what an export has to have. These show that it has nothing else.
fn sample_export(language: Language) -> Text {
  kept = Practice { kind: :email, purpose: :accounts, partner: none }
  sent = Practice { ..kept, partner: Partner { name: "Fog Ltd", is_abroad: true } }
  flows = [
    Flow { feature: :catalog(:cong_lang), practice: kept, audiences: [:vn_teen, :us_adult] },
    Flow { feature: :catalog(:own_code), practice: sent, audiences: [:us_adult] },
  ]

  day = date("2027-01-08")
  subject = Subject { game: "Kites", version: "2.0", stage: :declared(day), flows }
  of_document(Document.of(subject, language), subject.game)
}

test "the whole of an export in English" {
  expect sample_export(:en).split_text("\n\n").list() == [
    "Privacy declaration: Kites\nVersion 2.0 · Declared on 2027-01-08",
    "This game collects 1 kind of player data, and shares 1 with other companies.",
    "Email address\n  Why: Sign-in\n  Shared with: Not shared\n  Collected from: Teens in Vietnam",
    "Email address\n  Why: Sign-in\n  Shared with: Fog Ltd (outside Vietnam)\n  Collected from: Adults in the USA",
    "Not collected\n  Name · Phone number · Player ID · Friends list · Approximate location · Precise location · Advertising ID · Device ID · Gameplay activity · Ad activity · Purchase history · Crash data",
    "Terms\n  Children are under 13, teens are 13 to 17, and adults are 18 and over. Other regions are all those outside Vietnam, Europe and the USA. Data is shared if another company gets it for its own use.\n",
  ]
}

test "the whole of an export in Vietnamese" {
  expect sample_export(:vi).split_text("\n\n").list() == [
    "Bản kê khai quyền riêng tư: Kites\nPhiên bản 2.0 · Kê khai ngày 8/1/2027",
    "Trò chơi này thu thập 1 loại dữ liệu người chơi và chia sẻ 1 loại với công ty khác.",
    "Địa chỉ email\n  Mục đích: Đăng nhập\n  Chia sẻ với: Không chia sẻ\n  Thu thập từ: Thiếu niên ở Việt Nam",
    "Địa chỉ email\n  Mục đích: Đăng nhập\n  Chia sẻ với: Fog Ltd (ngoài Việt Nam)\n  Thu thập từ: Người lớn ở Hoa Kỳ",
    "Không thu thập\n  Tên · Số điện thoại · Mã người chơi · Danh sách bạn bè · Vị trí ước chừng · Vị trí chính xác · Mã quảng cáo · Mã thiết bị · Hoạt động trong trò chơi · Tương tác với quảng cáo · Lịch sử mua hàng · Dữ liệu sự cố",
    "Giải thích từ ngữ\n  Trong bản kê khai này, trẻ em là người dưới 13 tuổi, thiếu niên từ 13 đến 17 tuổi, người lớn từ 18 tuổi trở lên. Các khu vực khác là mọi nơi ngoài Việt Nam, châu Âu và Hoa Kỳ. Dữ liệu được coi là chia sẻ khi một công ty khác nhận để dùng cho mục đích riêng.\n",
  ]
}
