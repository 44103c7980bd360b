expect players([]) == "Nobody"
expect players(Audience.all) == "Everyone"
expect players([:us_teen]) == "Teens in the USA"
expect players(Region.vietnam.audiences()) == "All ages in Vietnam"
expect players([:vn_adult, :us_adult, :other_adult]) == "Adults outside Europe"
expect players([:us_adult, :vn_adult, :eu_adult]) == "Adults in Vietnam, Europe and the USA"

expect players(Audience.all.filter(it => it != :eu_child))
  == "Children outside Europe; teens and adults everywhere"

expect ask(:shares(:ad_id)) == "Is advertising ID shared?"

test "no two sets of audiences are described in the same words" {
  var descriptions = Set<Text>()
  for bits in 0..4096 {
    descriptions.add(players(Audience.all.filter(it => ((bits >> Int(it)) & 1) == 1)))
  }

  expect descriptions.size == 4096
}
