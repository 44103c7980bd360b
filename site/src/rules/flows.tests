import ./flow_queries { components_in, kinds_in }

expect derive(Setup()) == []

test "a component that's on for nobody collects nothing" {
  var setup = Setup()
  setup.set_status(:catalog(:tre), :on)
  setup.switch(:catalog(:tre_revenue), Audience.all, true)
  expect kinds_in(derive(setup)) == [:device_id, :gameplay, :purchases]
  expect components_in(derive(setup)) == [:catalog(:tre)]
  setup.switch(:catalog(:tre), Audience.all, false)
  expect derive(setup) == []
}
