import ./audience { Age, Region }

const replays = Statement {
  source: "An email from the vendor",
  practices: [Practice { kind: :gameplay, purpose: :analytics, partner: none }],
}

test "a new component runs for everyone, with its options off" {
  var setup = Setup {}
  expect setup.reach(:sen) == []
  setup.set_status(:sen, :on)
  expect setup.reach(:sen).size == 12
  expect setup.reach(:sen_personalized) == []
}

test "an option runs only where its core does" {
  var setup = Setup {}
  setup.set_status(:sen, :on)
  setup.switch(:sen_personalized, Age.adult.audiences(), true)
  setup.switch(:sen, Region.europe.audiences(), false)
  expect setup.reach(:sen_personalized) == [:vn_adult, :us_adult, :other_adult]
}

test "a component that comes back has the settings that it had" {
  var setup = Setup {}
  setup.switch(:sen_personalized, [:vn_teen], true)
  setup.set_status(:sen, each(Status.off, Status.absent))
  expect setup.reach(:sen_personalized) == []
  setup.set_status(:sen, :on)
  expect setup.reach(:sen_personalized) == [:vn_teen]
}

test "an unknown component counts, on or off, until it's recorded" {
  var setup = Setup {}
  expect setup.unknowns() == []
  setup.set_status(:suong_mu, each(Status.on, Status.off))
  expect setup.unknowns() == [:suong_mu]
  setup.statements[:suong_mu] = replays
  expect setup.unknowns() == []
  expect setup.practices(:suong_mu) == replays.practices
}

test "an unknown option counts once it runs for a single audience" {
  var setup = Setup {}
  setup.set_status(:cho_noi, :on)
  expect setup.unknowns() == []
  setup.switch(:cho_noi_open_bidding, [:other_adult], true)
  expect setup.unknowns() == [:cho_noi_open_bidding]
}

test "a feature that's recorded as collecting nothing is known, until that's forgotten" {
  var setup = Setup {}
  setup.set_status(:suong_mu, each(Status.on, Status.off))
  expect not setup.collects_nothing(:suong_mu)
  setup.set_statement(:suong_mu, Statement {
    source: "Ours",
    practices: [],
    collects_nothing: true,
  })

  expect setup.unknowns() == [] and setup.practices(:suong_mu) == []
  setup.set_statement(:suong_mu, none)
  expect setup.unknowns() == [:suong_mu]
}

test "a saved record has either lines or the words that it collects nothing" {
  (lines, mark) = (
    each("", json.encode(replays.practices[0])),
    each("", `,"collects_nothing":false`, `,"collects_nothing":true`),
  )
  saved = `{"statements":[["suong_mu",{"source":"Ours","practices":[` + lines + "]" + mark + `}]]}`
  expect (json.try_decode<Setup>(saved) is not none) == (lines.is_empty() == mark.ends_with("true"))
}
