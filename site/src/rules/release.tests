import ../testing/disguises { Space }
import ./game { Game }
import ./setup { Record, Status }

// An earlier edition of the page wrote this file, so don't make it again. Its one release has every
// feature on, for teens in Vietnam.
const old_backup: Str = embed "../golden/every_feature.json"

const kept_email = Practice { kind: :email, purpose: :accounts, partner: none }
const kept_phone = Practice { kind: :phone, purpose: :accounts, partner: none }

// A release as a file can have it, with nothing checked.
data Unchecked {
  game_name: Text,
  version: Text,
  date: Text,
  setup: Setup,
  flows: List<Flow>,
  answers: Map<Question, Bool>,
}

Unchecked is Json

fn loads(file: Unchecked) -> Bool { json.try_decode<Release>(json.encode(file)) is not none }

// Its answers agree with its flows, so they aren't what gets it refused.
fn file_of(setup: Setup, flows: [Flow]) -> Unchecked {
  answers = Map.of(all_questions(), it => (it, it.true_answer(flows)))
  Unchecked { game_name: "Kites", version: "1.0", date: "2027-01-08", setup, flows, answers }
}

fn ads_and_own_code() -> Setup {
  var setup = Setup()
  setup.set_status(:catalog(:sen), :on)
  setup.switch(:catalog(:sen), [:eu_child], false)
  setup.set_status(:catalog(:own_code), :on)
  setup.set_record(:catalog(:own_code), Record {
    source: "Ours",
    practices: [kept_email, kept_phone],
  })

  setup
}

expect loads(file_of(Setup(), []))
expect loads(file_of(ads_and_own_code(), derive(ads_and_own_code())))

test "a release is loaded exactly when its version is more than plain spaces" (gaps: List<Space>) {
  words = each("", "1.0", "\u{200b}")
  version = gaps.map(it => "{it.text}").join("") + words

  // Earlier editions could finish a release whose version was only odd spaces or unseen marks.
  could_be_finished = words != "" or gaps.any(it => it is :no_break | :wide)
  expect loads(Unchecked { ..file_of(Setup(), []), version }) == could_be_finished
}

test "a release isn't loaded if any one answer is missing or false" {
  var file = file_of(ads_and_own_code(), derive(ads_and_own_code()))
  question = all_questions()[each(0..30)]
  was_yes = file.answers.swap_remove(question) else panic("every question is answered")
  if each(false, true) { file.answers[question] = not was_yes }
  expect not loads(file)
}

test "a release isn't loaded with an unknown component, on or off" {
  var setup = ads_and_own_code()
  setup.set_status(:catalog(:sao_la), each(Status.on, Status.off))
  expect not loads(file_of(setup, derive(setup)))
}

test "a release isn't loaded with an unknown option that runs" {
  var setup = Setup()
  setup.set_status(:catalog(:cho_noi), :on)
  expect loads(file_of(setup, derive(setup)))
  setup.switch(:catalog(:cho_noi_open_bidding), [:us_adult], true)
  expect not loads(file_of(setup, derive(setup)))
}

test "a release isn't loaded if it's silent about a feature that runs" {
  setup = ads_and_own_code()
  left_out = each(Feature.catalog(:sen), Feature.catalog(:own_code))
  expect not loads(file_of(setup, derive(setup).filter(it => it.feature != left_out)))
}

const nothing = Record { source: "Code review", practices: [], collects_nothing: true }

test "a record of collecting nothing lets a release be silent about that feature alone" {
  var setup = ads_and_own_code()
  old_flows = derive(setup)
  setup.set_record(:catalog(:own_code), nothing)
  expect loads(file_of(setup, derive(setup)))
  expect not loads(file_of(setup, old_flows))
  expect not loads(file_of(setup, []))

  // The catalog has a record of Sen Ads, which the studio's can't overrule.
  setup.set_record(:catalog(:sen), nothing)
  expect not loads(file_of(setup, []))
}

test "a release isn't loaded if a flow has the wrong players" {
  setup = ads_and_own_code()
  var flows = derive(setup)
  if each(false, true) { flows[1].audiences = Audience.all } else { flows[1].audiences.pop() }
  expect not loads(file_of(setup, flows))
}

test "a release isn't loaded with a flow of a feature that doesn't run" {
  stray = Flow {
    feature: :catalog(:cong_lang),
    practice: kept_email,
    audiences: Audience.all[..each(0, 12)],
  }

  expect not loads(file_of(Setup(), [stray]))
}

test "a release isn't loaded if it says less or more than the studio's own record" {
  setup = ads_and_own_code()
  expect not loads(file_of(setup, derive(setup).filter(it => it.practice != kept_phone)))

  practice = Practice { ..kept_email, kind: :friends }
  extra = Flow { feature: :catalog(:own_code), practice, audiences: Audience.all }
  expect not loads(file_of(setup, derive(setup) + [extra]))
}

test "a release keeps what another edition of the catalog recorded" {
  setup = ads_and_own_code()
  var flows = derive(setup)
  flows[0].practice.kind = :friends
  expect json.try_decode<Release>(json.encode(file_of(setup, flows)))?.flows == flows
}

// If this fails after a change to the catalog, the games in people's browsers won't load either.
test "a release that an earlier edition saved, with every feature on, still loads" {
  expect json.try_decode<Game>(old_backup).map(it => it.releases[0].flows.size) == 30 + 4
}
