import ./testing/glossaries { Glossary, every_set_of_audiences }

const glossary = Glossary {
  everyone: "Mọi người chơi",
  all_ages: "mọi lứa tuổi",
  everywhere: "ở mọi nơi",
  outside: "ở ngoài",
  ages: [("child", "trẻ em"), ("teen", "thiếu niên"), ("adult", "người lớn")],
  places: [("vn", "việt nam"), ("eu", "châu Âu"), ("us", "hoa kỳ"), ("other", "các khu vực khác")],
}

test "every set of audiences is read back from its Vietnamese, in whichever order it's given" {
  for audiences in every_set_of_audiences() {
    expect glossary.players_in(players(audiences)) == audiences
    expect players(audiences.reversed() + audiences) == players(audiences)
  }
}

test purpose_label {
  :features    => "Tính năng trò chơi"
  :accounts    => "Đăng nhập"
  :analytics   => "Phân tích"
  :advertising => "Quảng cáo"
  :targeting   => "Cá nhân hóa quảng cáo"
  :security    => "Chống gian lận"
}

expect totals(2, 0)
  == "Trò chơi này thu thập 2 loại dữ liệu người chơi và không chia sẻ loại nào với công ty khác."
