import ./testing/glossaries { Glossary, every_set_of_audiences }

expect players([]) == "Nobody"
expect players(Audience.all) == "Everyone"
expect players([:us_teen]) == "Teens in the USA"
expect players(Region.vietnam.audiences()) == "All ages in Vietnam"
expect players([:vn_adult, :us_adult, :other_adult]) == "Adults outside Europe"
expect players([:us_adult, :vn_adult, :eu_adult]) == "Adults in Vietnam, Europe and the USA"

expect players(Audience.all.filter(it => it != :eu_child))
  == "Children outside Europe; teens and adults everywhere"

expect ask(:shares(:ad_id)) == "Is advertising ID shared?"

const glossary = Glossary {
  everyone: "Everyone",
  all_ages: "all ages",
  everywhere: "everywhere",
  outside: "outside",
  ages: [("child", "children"), ("teen", "teens"), ("adult", "adults")],
  places: [("vn", "vietnam"), ("eu", "europe"), ("us", "the usa"), ("other", "other regions")],
}

test "every set of audiences is read back from its English, in whichever order it's given" {
  for audiences in every_set_of_audiences() {
    expect glossary.players_in(players(audiences)) == audiences
    expect players(audiences.reversed() + audiences) == players(audiences)
  }
}

// Which question is which decides what the studio is agreeing to.
test ask {
  :collects(:email)       => "Is email address collected?"
  :collects_from_children => "Is any data collected from children under 13?"
  :targets_minors         => "Is data from anyone under 18 used to target ads?"
  :targets_europe         => "Is data from players in Europe used to target ads?"
  :leaves_vietnam         => "Is data from players in Vietnam shared with a company abroad?"
}

expect totals(2, 0)
  == "This game collects 2 kinds of player data, and shares none with other companies."
