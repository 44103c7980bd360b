import ./audience { Age }
import ./flow_queries { of_kind }
import ./flows { derive }
import ./setup { Setup }

fn location_lines(setup: Setup) -> List<List<Audience>> {
  disclosures(of_kind(derive(setup), :rough_location)).map(line => line.audiences)
}

test "two components that do the same thing share a line, until both are off" {
  var setup = Setup()
  setup.set_status(:catalog(:sen), :on)
  setup.set_status(:catalog(:cho_noi), :on)
  setup.switch(:catalog(:sen), Audience.all.filter(it => it.region != :vietnam), false)
  setup.switch(:catalog(:cho_noi), Audience.all.filter(it => it.age != :adult), false)
  expect location_lines(setup)
    == [[:vn_child, :vn_teen, :vn_adult, :eu_adult, :us_adult, :other_adult]]

  setup.set_status(:catalog(:sen), :off)
  expect location_lines(setup) == [Age.adult.audiences()]

  setup.set_status(:catalog(:cho_noi), :off)
  expect location_lines(setup) == []
}
