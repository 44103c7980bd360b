import json
import ../testing/disguises { Disguise }
import ./added { Edits }
import ./component { Component }
import ./practice { Kind }
import ./setup { Status }

const replays = Feature.catalog(:suong_mu)
const core = Component.added(1).core()

fn option(id: Int) -> Feature { :added(AddedFeature { component: 1, option: id }) }

fn record(source: Str, kinds: [Kind] = [:gameplay]) -> Record {
  practices = kinds.map(kind => Practice { kind, purpose: :analytics, partner: none })
  Record { source, practices, collects_nothing: kinds.is_empty() }
}

fn recording(feature: Feature, record: Record) -> Game {
  var game = Game("Kites")
  game.draft.setup.set_record(feature, record)
  game
}

fn with_added(name: Str, version: Str, options: [Text] = []) -> Game {
  var game = Game("Kites")
  expect game.draft.setup.add_component(Edits { name, version, new_options: options }) is none
  game
}

// The places and the sources of the offers to the last game. The ids aren't in the menu's order.
fn offered(feature: Feature, games: [Game]) -> List<(Int, Text)> {
  by_id = Map.of_pairs(List.filled_by(games.size, at => (games.size - at, copy games[at])))
  offers_for(feature, 1, by_id).map(it => (it.giver, copy it.record.source))
}

test "a record is offered for just its own feature, whether it's on, off or removed there" {
  var giver = recording(replays, record("Email"))
  giver.draft.setup.set_status(replays.component(), each(Status.all))
  expect offered(replays, [giver, Game("Boats")]) == [(0, "Email")]
  expect offered(:catalog(:sao_la), [giver, Game("Boats")]) == []
}

test "a feature that the game or the catalog knows has no offer" {
  own = record("Ours", kinds: each<List<Kind>>([], [:crashes]))
  expect offered(replays, [recording(replays, record("Email")), recording(replays, own)]) == []
  expect offered(:catalog(:sen), [recording(:catalog(:sen), own), Game("Boats")]) == []
}

test "a game's own code has no offer" {
  own_code = Feature.catalog(:own_code)
  expect offered(own_code, [recording(own_code, record("Code review")), Game("Boats")]) == []
}

test "a game or a feature that has gone has no offer" {
  var giver = with_added("Gió Ads", "4.1")
  giver.draft.setup.set_record(core, record("Notes"))
  expect offered(core, [giver, Game("Boats")]) == []
  expect offers_for(core, 2, Map.of_pairs([(1, giver)])) == []
}

test "the same record is offered once, under its first game, whatever the order of its lines" (
  disguise: Disguise,
) {
  records = [
    record("Thư của họ", kinds: [:gameplay, :crashes]),
    record("Thư của họ"),
    record(disguise.over("Thư của họ"), kinds: [:crashes, :gameplay]),
    record("Thu cua ho"),
    record("Thư của họ", kinds: []),
    record("Thư của họ", kinds: [:gameplay, :crashes, :email]),
    record("Thư của họ", kinds: []),
  ]

  games = records.map(it => recording(replays, it)) + [Game("Boats")]
  expect offered(replays, games).map(it => it.0) == [0, 1, 3, 4, 5]
}

test "added components and their options are matched by name, and never by id" (
  disguise: Disguise,
) {
  var giver = with_added("Mây Push", "4.1", options: ["Retargeting", "Offers"])
  gio_ads = Edits { name: "Gió Ads", version: "4.1", new_options: ["Retargeting"] }
  expect giver.draft.setup.add_component(gio_ads) is none
  for feature in giver.draft.setup.features() {
    giver.draft.setup.set_record(feature, record(feature.slug()))
  }

  options = ["Offers", disguise.over("retargeting"), "Gió Ads"]
  games = [giver, with_added(disguise.over("GIO ADS"), "4.1", options: options)]
  expect offered(core, games) == [(0, "added-2")]
  expect [1, 2, 3].map(id => offered(option(id), games)) == [[], [(0, "added-2-1")], []]
}

test "a record is offered for just the version that it was made for, wherever its game is now" {
  feature = each(core, option(1))
  var giver = with_added("Gió Ads", "4.1", options: ["Retargeting"])
  for version in ["4.1", "4.2"] {
    expect giver.revise_component(1, Edits { version }) is none
    giver.draft.setup.set_record(feature, record("Notes on {version}"))
  }

  expect giver.revise_component(1, Edits { version: each("4.1", "4.2", "4.3") }) is none
  sources = ["4.1", " 4.2 ", "4.3", "4.10"].map(version => {
    offered(feature, [giver, with_added("Gió Ads", version, options: ["Retargeting"])])
  })

  expect sources == [[(0, "Notes on 4.1")], [(0, "Notes on 4.2")], [], []]
}

test "if a backup was edited to use a name twice, both records are offered, to other games" {
  var game = with_added("Gió Ads", "4.1")
  for id in [2, 3] {
    expect game.draft.setup.add_component(Edits { name: "Twin {id}", version: "4.1" }) is none
    game.draft.setup.set_record(Component.added(id).core(), record("Notes {id}"))
  }

  text = json.encode(game).replace("Twin 2", "gio ads").replace("Twin 3", "GIO ADS")
  edited = json.decode<Game>(text)
  expect offered(core, [edited, with_added("Gió Ads", "4.1")]) == [(0, "Notes 2"), (0, "Notes 3")]
  expect offered(core, [edited]) == []
}

type Meanwhile = nothing | recorded | updated | deleted

test "an offer is saved only if its feature is still unknown, and in the version that was shown" {
  var giver = with_added("Gió Ads", "4.1", options: ["Retargeting"])
  giver.draft.setup.set_record(option(1), record("Notes"))
  var taker = with_added("Gió Ads", "4.1", options: ["Offers", "Retargeting"])
  offer = offers_for(option(2), 2, Map.of_pairs([(1, giver), (2, taker)]))[0]

  meanwhile = each(Meanwhile.all)
  match meanwhile {
    :nothing => {}
    :recorded => taker.draft.setup.set_record(option(2), record("Ours", kinds: []))
    :updated => expect taker.revise_component(1, Edits { version: "4.2" }) is none
    :deleted => expect taker.delete_added(AddedFeature { component: 1, option: 2 })
  }

  var expected = copy taker
  if meanwhile == :nothing { expected.draft.setup.set_record(option(2), record("Notes")) }

  expect offer.save_in(edit taker) == (meanwhile == :nothing)
  expect json.encode(taker) == json.encode(expected)
}
