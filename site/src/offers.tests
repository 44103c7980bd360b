// Using the record that another game has.
import json
import test_tabs { BrowserTab, css, open_tab }
import ./rules/added { Edits }
import ./rules/component { AddedFeature, Component, Feature }
import ./rules/game { Game }
import ./rules/practice { Partner, Practice }
import ./rules/setup { Record }
import ./testing/page_steps {
  add_component, add_game, add_unlisted, backup_of, delete_open_game, fill_line, fill_the_blanks,
  set_version, shown_lines,
}
import ./testing/sample_games { pho_run }
import ./testing/stored_games { open_with_games, stored_text }

with test_tabs

const replay_card = "/components?open=suong_mu"
const take_replay = "Use the record from Phở Run for Session replays"
const with_fog = "shared with Fog Ltd (outside Vietnam)"
const gameplay = "Gameplay activity for analytics, {with_fog}"
const gameplay_row = "Gameplay activity | Analytics | Fog Ltd (outside Vietnam) | Everyone"
const taken: List<Text> = [gameplay, "Recorded by the studio. Source: Their email of 6 January"]

fn offer(game: Str, source: Str, line: Str) -> List<Text> {
  ["Recorded for another game. Source: {source}", "{line}", "Use the record from {game}"]
}

fn replay_offer(game: Str) -> List<Text> { offer(game, "Their email of 6 January", gameplay) }

fn giver() -> Game {
  var game = Game("Phở Run")
  game.draft.setup.set_status(:catalog(:suong_mu), :on)
  gio_ads = Edits { name: "Gió Ads", version: "4.1", new_options: ["Retargeting"] }
  expect game.draft.setup.add_component(gio_ads) is none

  partner = Partner { name: "Fog Ltd", is_abroad: true }
  records: List<(Feature, Text, List<Practice>)> = [
    (
      :catalog(:suong_mu),
      "Their email of 6 January",
      [Practice { kind: :gameplay, purpose: :analytics, partner }],
    ),
    (
      Component.added(1).core(),
      "Their notes",
      [Practice { kind: :ad_activity, purpose: :advertising, partner }],
    ),
    (:added(AddedFeature { component: 1, option: 1 }), "Our traffic test", []),
  ]

  for (feature, source, practices) in records {
    record = Record { source, practices, collects_nothing: practices.is_empty() }
    game.draft.setup.set_record(feature, record)
  }

  game
}

// Chè Match is open, with no components.
fn open_after(games: [Game]) -> BrowserTab {
  tab = open_with_games(games.map(it => json.encode(it)), "/components")
  add_game(tab, "Chè Match")
  tab
}

fn add_replay(tab: BrowserTab) {
  tab.visit(replay_card)
  add_component(tab, "Sương Mù Replay")
}

fn switch_to(tab: BrowserTab, game: Str) {
  tab.click("Games")
  tab.click(css("[role=menuitemradio]", text: game))
}

fn forget_replay(tab: BrowserTab) {
  tab.visit(replay_card)
  for step in ["Edit record of Session replays", "Forget this record", "Forget it"] {
    tab.click(step)
  }
}

fn offers(tab: BrowserTab) -> List<Text> { tab.texts(css(".offer p, .offer li, .offer button")) }

fn records(tab: BrowserTab) -> List<Text> {
  tab.texts(css(".practices li, .record:not(.unknown) > p"))
}

fn unknowns(tab: BrowserTab) -> List<Text> { tab.texts(css(".gap")) }

fn declared(tab: BrowserTab, screen: Str = "Declaration") -> List<Text> {
  tab.click(screen)
  shown_lines(tab)
}

test "an offer counts for nothing until it's taken, and then counts as any record does" {
  tab = open_after([giver()])
  add_replay(tab)
  expect offers(tab) == replay_offer("Phở Run") and records(tab) == []
  expect unknowns(tab) == ["Not known yet: Sương Mù Replay"]
  tab.visit("/questionnaire")
  tab.click("Is gameplay activity collected? No")
  expect tab.attribute("Is gameplay activity collected? No", "aria-pressed") == "true"
  fill_the_blanks(tab)
  expect shown_lines(tab) == [] and tab.is_disabled("Finish declaration")

  tab.visit(replay_card)
  tab.click(take_replay)
  expect offers(tab) == [] and records(tab) == taken and unknowns(tab) == []
  expect tab.is_focused(css(".record"))
  tab.visit("/questionnaire")
  expect tab.is_visible("Is gameplay activity collected? Your “No” is now contradicted by:")
  expect declared(tab) == [gameplay_row]
}

fn released_with_replay() -> BrowserTab {
  tab = open_after([giver()])
  add_replay(tab)
  tab.visit("/questionnaire")
  tab.click("Is gameplay activity collected? No")
  tab.visit(replay_card)
  tab.click(take_replay)
  tab.visit("/questionnaire")
  tab.click("Is gameplay activity collected? Yes")
  fill_the_blanks(tab)
  tab.click("Finish declaration")
  tab
}

test "a record that's taken stays as it is when its first game changes it, or is deleted" {
  set_time_limit(120s)  // Each run makes a whole release first, which takes seconds.
  tab = released_with_replay()
  before = backup_of(tab)
  switch_to(tab, "Phở Run")
  tab.visit(replay_card)
  tab.click("Edit record of Session replays")
  tab.type("Data on line 1", "Crash data")
  tab.click("Save record")
  expect records(tab)[0] == "Crash data for analytics, {with_fog}"

  if each(false, true) {
    delete_open_game(tab)
    tab.reload()
  }

  switch_to(tab, "Chè Match")
  expect offers(tab) == [] and records(tab) == taken
  expect declared(tab) == [gameplay_row] and declared(tab, screen: "Releases") == [gameplay_row]
  expect backup_of(tab) == before
}

test "a record that's forgotten is offered again, and taking it ends the doubt" {
  set_time_limit(120s)  // It makes a whole release first, which takes seconds.
  tab = released_with_replay()
  forget_replay(tab)
  switch_to(tab, "Phở Run")
  expect records(tab) == taken and backup_of(tab) == json.encode(giver())
  switch_to(tab, "Chè Match")
  expect offers(tab) == replay_offer("Phở Run")
  for step in ["Declaration", "Changes since 1.0"] { tab.click(step) }
  expect tab.texts(css(".group h2, .group li"))
    == ["Not known yet", "? {gameplay} Everyone · Sương Mù Replay"]
  tab.visit("/questionnaire")
  expect tab.texts(css(".objection > strong"))
    == [
      "Is gameplay activity collected?",
      "Is gameplay activity shared?",
      "Is any data collected from children under 13?",
      "Is data from players in Vietnam shared with a company abroad?",
    ].map(it => "{it} Your “Yes” is waiting for the record of Sương Mù Replay.")

  tab.visit(replay_card)
  tab.click(take_replay)
  for step in ["Declaration", "Changes since 1.0"] { tab.click(step) }
  expect tab.has_text(css(".report"), "Nothing has changed.")
  expect not tab.is_disabled("Finish declaration")
}

test "an added component and its option are offered by name, and each is taken by itself" {
  tab = open_after([giver()])
  add_unlisted(tab, "GIO ADS", "4.1", "Advertising", ["Offers", "retargeting"])
  tab.click("GIO ADS: Children")
  ad_activity = "Ad activity for advertising, {with_fog}"
  nothing = offer("Phở Run", "Our traffic test", "It collects nothing")
  expect offers(tab) == offer("Phở Run", "Their notes", ad_activity) + nothing
  expect tab.count(css("[data-feature=added-1-1] .offer")) == 0

  tab.click("Use the record from Phở Run for GIO ADS")
  core: List<Text> = [ad_activity, "Recorded by the studio. Source: Their notes"]
  expect offers(tab) == nothing and records(tab) == core
  expect tab.texts(css(".name strong")) == ["GIO ADS"]
  expect tab.texts(css(".feature:has(.unknown) h3")) == ["Offers Option", "retargeting Option"]
  ticked = css("[data-feature^=added-1-] input:checked")
  expect tab.count(ticked) == 0 and tab.count(css(".feature input:checked")) == 8

  tab.click("Use the record from Phở Run for retargeting")
  expect records(tab)
    == core + ["It collects nothing", "Recorded by the studio. Source: Our traffic test"]
  expect offers(tab) == [] and tab.count(ticked) == 0
  expect declared(tab)
    == ["Ad activity | Advertising | Fog Ltd (outside Vietnam) | Teens and adults everywhere"]
}

test "nothing is offered for another component, even for an option of the same name" {
  tab = open_after([giver()])
  add_component(tab, "Sao La Playables")
  tab.click("Options of Sao La Playables")
  expect tab.count(css(".unknown")) == 1 and offers(tab) == []
  add_unlisted(tab, "Mây Push", "4.1", "Other", ["Retargeting"])
  expect tab.count(css(".unknown")) == 2 and offers(tab) == []
}

test "several games' records are offered in the menu's order, and a copy only once" {
  tab = open_after([giver()])
  add_game(tab, "Xôi Jump")
  add_replay(tab)
  tab.click("Record behavior of Session replays")
  tab.type("How you know", "A call with them")
  fill_line(tab, "Device ID", "Analytics", "Not shared")
  tab.click("Save record")
  switch_to(tab, "Phở Run")
  for step in ["Games", "New game…", "Start with the components of Phở Run"] { tab.click(step) }
  tab.type("Name of the game", "Bún Drop")
  tab.click("Save")

  switch_to(tab, "Chè Match")
  add_replay(tab)
  by_hand = offer("Xôi Jump", "A call with them", "Device ID for analytics, not shared")
  expect offers(tab) == replay_offer("Phở Run") + by_hand

  // Another tab deletes it, so the offers change while they're shown.
  other = open_tab("/components")
  switch_to(other, "Phở Run")
  delete_open_game(other)
  expect offers(tab) == by_hand + replay_offer("Bún Drop")
  tab.click("Use the record from Xôi Jump for Session replays")
  expect declared(tab) == ["Device ID | Analytics | Not shared | Everyone"]
}

test "a removed component's record is offered, but not one that only a release has" {
  tab = open_after([giver()])
  switch_to(tab, "Phở Run")
  tab.click("Remove Sương Mù Replay")
  switch_to(tab, "Chè Match")
  add_replay(tab)
  expect offers(tab) == replay_offer("Phở Run")

  switch_to(tab, "Phở Run")
  add_replay(tab)
  fill_the_blanks(tab)
  tab.click("Finish declaration")
  expect tab.texts(css(".versions strong")) == ["1.0"]
  forget_replay(tab)
  for game in ["Phở Run", "Chè Match"] {
    switch_to(tab, game)
    expect tab.is_visible("Record behavior of Session replays") and offers(tab) == []
  }
}

test "the sample alone has no offer" {
  tab = open_tab(replay_card)
  expect tab.texts(css(".record > *")) == [
    "Nobody has recorded what this collects, or whether turning it off stops that. Record it or remove it before you finish.",
    "Record behavior",
  ]
}

test "another game's own code isn't offered, and nor is its record of another version" {
  tab = open_after([pho_run()])
  add_component(tab, "Our own code")
  tab.click("Options of Our own code")
  expect tab.is_visible("Record behavior of The game itself") and offers(tab) == []

  add_unlisted(tab, "Gió Ads", "4.2", "Advertising", [])
  expect tab.is_visible("Record behavior of Gió Ads") and offers(tab) == []
  set_version(tab, "4.1")
  expect offers(tab) == offer("Phở Run", "Their guide", "Ad activity for advertising, {with_fog}")
}

test "an offer has its game's label, and follows what another tab does to either game" {
  set_time_limit(120s)  // The double click makes it run in Chromium, which takes seconds.
  tab = open_after([Game("Phở Run"), giver()])
  add_replay(tab)
  expect offers(tab) == replay_offer("Phở Run (2)")

  other = open_tab(replay_card)
  switch_to(other, "Phở Run (2)")
  other.click("Edit record of Session replays")
  other.type("Data on line 1", "Crash data")
  other.click("Save record")
  crashes = "Crash data for analytics, {with_fog}"
  expect offers(tab) == offer("Phở Run (2)", "Their email of 6 January", crashes)

  // A form that was opened before the record was taken doesn't replace it unseen.
  switch_to(other, "Chè Match")
  other.click("Record behavior of Session replays")
  other.type("How you know", "A guess")
  other.click("It collects nothing")
  tab.double_click("Use the record from Phở Run (2) for Session replays")
  other.click("Save record")
  expect other.has_text(css("form [role=alert]"), "changed this record to: {crashes}.")
  expect records(tab) == [crashes, taken[1]] and tab.count(css("dialog[open], .toast")) == 0
}

test "a press saves the record that was shown, and never over one that another tab has just saved" {
  tab = open_after([giver()])
  add_replay(tab)
  var games = [giver(), json.decode<Game>(backup_of(tab))]
  is_recorded_here = each(false, true)
  newer = Record { source: "A newer test", practices: [], collects_nothing: true }
  games[if is_recorded_here { 1 } else { 0 }].draft.setup.set_record(:catalog(:suong_mu), newer)

  // Another tab saves these games, and this one hasn't heard of it yet.
  tab.store(:local, "studio", stored_text(games.map(it => json.encode(it))), is_heard: false)

  tab.click(take_replay)
  expect tab.is_visible("Another tab has just changed this, so the record wasn't used.")
    == is_recorded_here
  kept: List<Text> = ["It collects nothing", "Recorded by the studio. Source: A newer test"]
  expect records(tab) == if is_recorded_here { kept } else { taken }
  switch_to(tab, "Phở Run")
  expect records(tab) == if is_recorded_here { taken } else { kept }
}

test "an offer goes when another tab deletes the last game in the menu, which had it" {
  tab = open_with_games([json.encode(Game("Chè Match")), json.encode(giver())], "/components")
  add_replay(tab)
  expect offers(tab) == replay_offer("Phở Run")
  other = open_tab("/components")
  switch_to(other, "Phở Run")
  delete_open_game(other)
  expect tab.is_visible("Record behavior of Session replays") and offers(tab) == []
}

test "a record with a company in the wrong country blocks finishing in the game that takes it" {
  var game = Game("Phở Run")
  partner = Partner { name: "Carp Networks", is_abroad: false }
  practices = [Practice { kind: :gameplay, purpose: :analytics, partner }]
  game.draft.setup.set_record(:catalog(:suong_mu), Record { source: "Old notes", practices })
  tab = open_after([game])
  add_replay(tab)
  tab.click(take_replay)
  expect tab.texts(css(".badge")) == ["Company in the wrong country"]
  fill_the_blanks(tab)
  expect tab.is_disabled("Finish declaration")
}

test "an offer with long names fits a small phone" {
  long = "AVeryLongNameWithNoSpaces".repeat(3)
  var game = Game(long)
  partner = Partner { name: long, is_abroad: true }
  practices = [Practice { kind: :gameplay, purpose: :analytics, partner }]
  game.draft.setup.set_record(:catalog(:suong_mu), Record { source: long, practices })
  tab = open_after([game])
  add_replay(tab)
  tab.resize(360, 740)
  expect tab.count(css(".offer")) == 1 and not tab.overflows_horizontally(css("html"))
  expect not tab.overflows_horizontally(css(".offer"))
}

fn sharing_replays(name: Str, company: Text) -> Game {
  partner = Partner { name: company, is_abroad: false }
  practices = [Practice { kind: :ad_activity, purpose: :advertising, partner }]
  var game = Game(name)
  game.draft.setup.set_record(:catalog(:suong_mu), Record { source: "Notes", practices })
  game
}

test "records whose company differs only in its spacing are each offered" {
  tab = open_after([sharing_replays("Kites", "Fog Ltd"), sharing_replays("Boats", "Fog  Ltd")])
  add_replay(tab)
  line = "Ad activity for advertising, shared with Fog Ltd"
  expect offers(tab) == offer("Kites", "Notes", line) + offer("Boats", "Notes", line)
}
