import ../testing/disguises { Disguise }
import ../testing/sample_games { date, pho_run_updated }
import ./audience { Audience }
import ./practice { Partner, Practice }
import ./setup { Record, Status }

fn today() -> time.Date { date("2027-01-08") }

fn game_with_metrics() -> Game {
  var game = Game("Kites")
  game.draft.setup.set_status(:catalog(:tre), :on)
  game.draft.answer_the_rest()
  game
}

fn release_of(version: Str) -> Release {
  var game = game_with_metrics()
  game.draft.version = version
  Release.of(game.name, game.draft, today()) else panic("the draft is ready")
}

expect next_version("1.9") == "1.10"
expect next_version("7") == "8"
expect next_version("2027.01") == "2027.02"
expect next_version("2.0-beta") == ""
expect next_version("1.9223372036854775807") == ""

test "finishing twice declares two versions, and never the same one again" {
  var game = game_with_metrics()
  expect game.finish(today())
  expect game.finish(today())
  expect game.releases.map(it => it.version) == ["1.0", "1.1"]
  game.draft.version = each(" 1.0 ", "", "  ")
  expect not game.can_finish()
  expect not game.finish(today())
}

test "no release can be made without a version" {
  var game = game_with_metrics()
  game.draft.version = each("", " ")
  expect Release.of(game.name, game.draft, today()) is none
}

test "a game that collects nothing still has to say so" {
  var game = Game("Kites")
  expect not game.finish(today())
  game.draft.answer_the_rest()
  expect game.finish(today())
}

test "an unknown component blocks a draft whose answers all agree" {
  var game = game_with_metrics()
  expect game.can_finish()
  game.draft.setup.set_status(:catalog(:sao_la), :on)
  expect not game.can_finish()
  expect not game.finish(today())
}

test "a company in the wrong country blocks a draft just while its feature runs for anyone" {
  partner = Partner { name: "sen media", is_abroad: true }
  practices = [Practice { kind: :ad_id, purpose: :advertising, partner }]
  var game = Game("Kites")
  game.draft.setup.set_record(:catalog(:cho_noi_open_bidding), Record {
    source: "Theirs",
    practices,
  })

  (status, players) = (each(Status.all), Audience.all[..each(0, 1, 12)])
  game.draft.setup.set_status(:catalog(:cho_noi), status)
  game.draft.setup.switch(:catalog(:cho_noi_open_bidding), players, true)
  game.draft.answer_the_rest()
  expect game.finish(today()) == (status != :on or players.is_empty())
}

test "a withdrawn version can be declared again" {
  var game = game_with_metrics()
  expect game.finish(today())
  game.withdraw(copy game.releases[0])
  expect game == game_with_metrics()
}

test "only the latest release can be withdrawn" {
  var game = game_with_metrics()
  game.withdraw(release_of("1.0"))
  expect game.finish(today()) and game.finish(today())
  before = copy game
  game.withdraw(release_of(each("1.0", "1.2", "1.10")))
  expect game == before
}

test "a saved release whose answers were tampered with isn't loaded" {
  var game = game_with_metrics()
  expect game.finish(today())
  saved = json.encode(game)
  expect json.try_decode<Game>(saved) == game
  forged = saved.replace(`["collects_from_children",true]`, `["collects_from_children",false]`)
  expect json.try_decode<Game>(forged) is none
}

test "a version that's pasted with a no-break space is still the one that was declared" {
  var game = game_with_metrics()
  expect game.finish(today())
  game.draft.version = "1.0\u{a0}"
  expect game.version_problem() == VersionProblem.taken
}

test "a version is blank, taken or new by how it reads" (first: Disguise, second: Disguise) {
  var game = game_with_metrics()
  game.draft.version = first.over("bản 1.2")
  expect game.finish(today())

  problems = ["", "bản 1.2", "bản 1.20", "bản 12", "bàn 1.2"].map(version => {
    game.draft.version = second.over(version)
    game.version_problem()
  })

  expect problems == [some(:blank), some(:taken), none, none, none]
}

test "a release has only its own versions' records, and the draft has them all" {
  game = pho_run_updated()
  expect game.releases.map(it => it.setup.records.size) == [3, 3]
  expect game.draft.setup.records.size == 5
  expect game.releases.map(it => it.setup.version(:added(1))) == [some("4.1"), some("4.2")]
}
