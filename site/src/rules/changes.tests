import ./added { Edits }
import ./audience { Age }
import ./catalog { CatalogComponent }
import ./flows { derive }
import ./setup { Status }

fn setup_of(components: [CatalogComponent]) -> Setup {
  var setup = Setup()
  for component in components { setup.set_status(:catalog(component), :on) }
  setup
}

fn flows_with(components: [CatalogComponent]) -> List<Flow> { derive(setup_of(components)) }

test "a release doesn't differ from itself" (components: List<CatalogComponent>) {
  same = flows_with(components)
  expect data_changes(same, same) == []
  expect holdovers(same, same, []) == []
  expect changed_questions(same, same) == []
}

test "swapping one analytics component for another keeps what both collect" {
  (before, after) = (flows_with([:tre]), flows_with([:dom_dom]))
  trends = data_changes(before, after).map(it => (it.kind, it.trend))
  expect trends == [(:crashes, :started), (:gameplay, :stopped)]
  expect holdovers(before, after, [])
    == [Holdover { kind: :device_id, stopped: [:catalog(:tre)], remaining: [:catalog(:dom_dom)] }]
  expect changed_questions(before, after) == [:collects(:gameplay), :collects(:crashes)]
}

test "leaving out an age group is a change, and not the end of collection" {
  before = setup_of([:tre])
  var after = copy before
  children = Age.child.audiences()
  after.switch(:catalog(:tre), children, false)

  found = data_changes(derive(before), derive(after))
  expect found.map(it => (it.kind, it.trend)) == [(:device_id, :changed), (:gameplay, :changed)]
  expect found[0].gained == [] and found[0].lost.map(it => it.audiences) == [children]
  expect feature_changes(before, after)
    == [FeatureChange { feature: :catalog(:tre), gained: [], lost: children }]
}

test "grouping by kind loses no change" (
  first: List<CatalogComponent>,
  second: List<CatalogComponent>,
) {
  (before, after) = (flows_with(first), flows_with(second))
  found = data_changes(before, after)
  expect Set.of(found.flat_map(it => it.gained)) == Set.of(beyond(after, before))
  expect Set.of(found.flat_map(it => it.lost)) == Set.of(beyond(before, after))
}

test "a component is updated only if both sides list it, with versions that read differently" {
  var before = Setup()
  expect before.add_component(Edits { name: "Gió Ads", version: "bản 4.1" }) is none
  var after = copy before
  (was, is_now, to) = (each(Status.all), each(Status.all), each("bản  4.1", "bản 4.10"))
  before.set_status(:added(1), was)
  after.set_status(:added(1), is_now)
  expect after.revise_component(1, Edits { version: to }) is none

  is_updated = was != :absent and is_now != :absent and to == "bản 4.10"
  expected: List<Update> = [Update { component: :added(1), from: "bản 4.1", to }]
  expect updates(before, after) == if is_updated { expected } else { [] }
}
