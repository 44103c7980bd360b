import ../testing/disguises { Disguise }
import ./audience { Age, Region }

const replays = Record {
  source: "An email from the vendor",
  practices: [Practice { kind: :gameplay, purpose: :analytics, partner: none }],
}

test "a new component runs for everyone, with its options off" {
  var setup = Setup()
  expect setup.reach(:catalog(:sen)) == []
  setup.set_status(:catalog(:sen), :on)
  expect setup.reach(:catalog(:sen)).size == 12
  expect setup.reach(:catalog(:sen_personalized)) == []
}

test "an option runs only where its core does" {
  var setup = Setup()
  setup.set_status(:catalog(:sen), :on)
  setup.switch(:catalog(:sen_personalized), Age.adult.audiences(), true)
  setup.switch(:catalog(:sen), Region.europe.audiences(), false)
  expect setup.reach(:catalog(:sen_personalized)) == [:vn_adult, :us_adult, :other_adult]
}

test "a component that comes back has the settings that it had" {
  var setup = Setup()
  setup.switch(:catalog(:sen_personalized), [:vn_teen], true)
  setup.set_status(:catalog(:sen), each(Status.off, Status.absent))
  expect setup.reach(:catalog(:sen_personalized)) == []
  setup.set_status(:catalog(:sen), :on)
  expect setup.reach(:catalog(:sen_personalized)) == [:vn_teen]
}

test "an unknown component counts, on or off, until it's recorded" {
  var setup = Setup()
  expect setup.unknowns() == []
  setup.set_status(:catalog(:suong_mu), each(Status.on, Status.off))
  expect setup.unknowns() == [:catalog(:suong_mu)]
  setup.set_record(:catalog(:suong_mu), replays)
  expect setup.unknowns() == []
  expect setup.practices(:catalog(:suong_mu)) == replays.practices
}

test "an unknown option counts once it runs for a single audience" {
  var setup = Setup()
  setup.set_status(:catalog(:cho_noi), :on)
  expect setup.unknowns() == []
  setup.switch(:catalog(:cho_noi_open_bidding), [:other_adult], true)
  expect setup.unknowns() == [:catalog(:cho_noi_open_bidding)]
}

test "a feature that's recorded as collecting nothing is known, until that's forgotten" {
  var setup = Setup()
  setup.set_status(:catalog(:suong_mu), each(Status.on, Status.off))
  expect not setup.collects_nothing(:catalog(:suong_mu))
  setup.set_record(:catalog(:suong_mu), Record {
    source: "Ours",
    practices: [],
    collects_nothing: true,
  })

  expect setup.unknowns() == [] and setup.practices(:catalog(:suong_mu)) == []
  setup.set_record(:catalog(:suong_mu), none)
  expect setup.unknowns() == [:catalog(:suong_mu)]
}

test "a saved record has either lines or the words that it collects nothing" {
  (lines, mark) = (
    each("", json.encode(replays.practices[0])),
    each("", `,"collects_nothing":false`, `,"collects_nothing":true`),
  )
  saved = `{"statements":[["suong_mu",{"source":"Ours","practices":[` + lines + "]" + mark + `}]]}`
  expect (json.try_decode<Setup>(saved) is not none) == (lines.is_empty() == mark.ends_with("true"))
}

test "a saved setup has nothing for a component or an option that it lacks" {
  (option, component) = (each(1, 2), each(1, 2))
  feature = `{"component":` + "{component}" + `,"option":` + "{option}" + "}"
  saved = `{"next_id":3,"added":[[1,{"name":"Gió Ads","version":"4.1",`
    + `"category":"advertising","options":[[1,"Retargeting"]],"next_option":3}]],`
  record = `{"source":"Ours","practices":[],"collects_nothing":true}`
  (part, is_sound) = each(
    (`"statuses":[[` + "{component}" + `,"on"]]`, component == 1),
    (`"audiences":[[` + feature + `,[]]]`, component == 1 and option == 1),
    (
      `"statements":[[{"feature":` + feature + `,"version":"4.1"},` + record + "]]",
      component == 1 and option == 1,
    ),
  )
  expect (json.try_decode<Setup>(saved + part + "}") is not none) == is_sound
}

const gio_ads = Edits { name: "Gió Ads", version: "4.1", new_options: ["Retargeting"] }
const gio = Component.added(1)
const retargeting = Feature.added(AddedFeature { component: 1, option: 1 })

fn with_gio_ads() -> Setup {
  var setup = Setup()
  expect setup.add_component(gio_ads) is none
  setup
}

test "added components come after the catalog's, in the order of adding, and start unknown" {
  var setup = with_gio_ads()
  expect setup.add_component(Edits { name: "Ao Push", version: "1" }) is none
  setup.set_status(:catalog(:tre), :on)
  expect setup.listed() == [:catalog(:tre), gio, :added(2)]
  expect setup.unknowns() == [gio.core(), Component.added(2).core()]
  expect setup.reach(gio.core()).size == 12 and setup.reach(retargeting) == []
}

test "an added component can't have the name of any other, listed or not" {
  var setup = with_gio_ads()
  setup.set_status(gio, each(Status.all))
  for name in CatalogComponent.all.map(it => "{it.label}") + ["Gió Ads"] {
    expect setup.add_component(Edits { ..gio_ads, name: name.upper_ascii() })
      == Problem.taken_name(name)
  }

  expect setup.added.size == 1
}

fn update(edit setup: Setup, version: Text) {
  expect setup.revise_component(1, Edits { version }) is none
}

test "a record counts under just the versions that read as its own" (
  first: Disguise,
  second: Disguise,
) {
  var setup = with_gio_ads()
  update(edit setup, first.over("bản 4.2"))
  setup.set_record(gio.core(), replays)
  known = ["bản 4.20", "Bản 4.2", "ban 4.2", "bản 4.2"].map(version => {
    update(edit setup, second.over(version))
    (setup.is_known(gio.core()), setup.is_known(retargeting))
  })

  expect known == [(false, false), (false, false), (false, false), (true, false)]
}
