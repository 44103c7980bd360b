import ./flows { derive }
import ./setup { Setup }

test "each line runs between the middles of the nodes that it joins" {
  var setup = Setup()
  setup.set_status(:catalog(:la_ban), :on)
  graph = Graph(derive(setup), [], [])
  needle = Node.partner(Partner { name: "Needle North", is_abroad: true })

  expect graph.columns == [
    [:source(:catalog(:la_ban))],
    [:collected(:ad_id), :collected(:device_id)],
    [needle, :not_shared],
  ]
  expect graph.links(0).map(it => (it.from_height, it.to_height)) == [(50.0, 25.0), (50.0, 75.0)]
  expect graph.links(1).map(it => (it.from_height, it.to_height)) == [(25.0, 25.0), (75.0, 75.0)]
}

test "an unknown component is on the map, and leads to nobody" {
  graph = Graph([], [], [:catalog(:sao_la)])
  expect graph.columns == [[:source(:catalog(:sao_la))], [:unknown], []]
  expect graph.links(1) == []
}
