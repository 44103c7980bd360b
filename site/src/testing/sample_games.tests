// Games for tests to start from.
import time
import ../rules/added { Edits }
import ../rules/audience { Age }
import ../rules/component { AddedFeature, Component, Feature }
import ../rules/game { Game }
import ../rules/practice { Partner, Practice }
import ../rules/setup { Record }

pub fn date(text: Str) -> time.Date { time.Date.parse(text) else panic("not a date") }

pub const gio_ads_card = "/components?open=added-1"

// Phở Run has finished 1.0 with its own code and Gió Ads 4.1, whose option Retargeting is on.
pub fn pho_run() -> Game {
  var game = Game("Phở Run")
  gio_ads = Edits { name: "Gió Ads", version: "4.1", new_options: ["Retargeting"] }
  expect game.draft.setup.add_component(gio_ads) is none
  (core, option) = (Component.added(1).core(), AddedFeature { component: 1, option: 1 })
  game.draft.setup.set_status(:catalog(:own_code), :on)
  game.draft.setup.switch(core, Age.child.audiences(), false)
  game.draft.setup.switch(:added(option), [:vn_adult, :us_adult, :other_adult], true)

  fog = Partner { name: "Fog Ltd", is_abroad: true }
  records: List<(Feature, Text, Practice)> = [
    (
      :catalog(:own_code),
      "Code review",
      Practice { kind: :gameplay, purpose: :features, partner: none },
    ),
    (core, "Their guide", Practice { kind: :ad_activity, purpose: :advertising, partner: fog }),
    (:added(option), "Their guide", Practice { kind: :ad_id, purpose: :targeting, partner: fog }),
  ]

  for (feature, source, practice) in records {
    game.draft.setup.set_record(feature, Record { source, practices: [practice] })
  }

  game.draft.answer_the_rest()
  expect game.finish(date("2027-03-01"))
  game
}

// The same game, once it has finished 1.1 with Gió Ads 4.2, whose option adds precise location.
pub fn pho_run_updated() -> Game {
  var game = pho_run()
  (core, option) =
    (Component.added(1).core(), Feature.added(AddedFeature { component: 1, option: 1 }))
  (ads, targeting) = (game.draft.setup.practices(core), game.draft.setup.practices(option))
  expect game.revise_component(1, Edits { version: "4.2" }) is none
  game.draft.setup.set_record(core, Record { source: "Their notes", practices: ads })
  practices = targeting + [Practice { ..targeting[0], kind: :precise_location }]
  game.draft.setup.set_record(option, Record { source: "Their notes", practices })

  expect game.draft.answer(:collects(:precise_location), true)
  expect game.draft.answer(:shares(:precise_location), true)
  expect game.finish(copy game.releases[0].date)
  game
}

// Its release has Sen Ads and the unknown Sao La Playables on, with no flows and no answers.
pub const hollow_game = `{"name":"Hollow","draft":{"version":"1.1","setup":{},"answers":[]},`
  + `"releases":[{"game_name":"Hollow","version":"1.0","date":"2027-01-08",`
  + `"setup":{"statuses":[["sen","on"],["sao_la","on"]]},"flows":[],"answers":[]}]}`
