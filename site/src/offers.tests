// Using the record that another game has.
import json
import test_tabs { BrowserTab, css, open_tab }
import ./helpers {
  add_component, add_game, add_unlisted, backup_of, fill_first_line, fill_the_blanks, gio_ads_card,
  open_with_games, shown_lines,
}
import ./rules/added { Edits }
import ./rules/component { AddedFeature, Component, Feature }
import ./rules/game { Game }
import ./rules/practice { Partner, Practice }
import ./rules/setup { Statement }

with test_tabs

const replay_card = "/components?open=suong_mu"
const take_replay = "Use the record from Phở Run for Session replays"
const with_fog = "shared with Fog Ltd (outside Vietnam)"
const gameplay = "Gameplay activity for analytics, {with_fog}"
const gameplay_row = "Gameplay activity | Analytics | Fog Ltd (outside Vietnam) | Everyone"
const taken: List<Text> = [gameplay, "Recorded by the studio. Source: Their email of 6 January"]

fn offer(game: Str, source: Str, line: Str) -> List<Text> {
  ["Recorded for another game. Source: {source}", "{line}", "Use the record from {game}"]
}

fn replay_offer(game: Str) -> List<Text> { offer(game, "Their email of 6 January", gameplay) }

fn giver() -> Game {
  var game = Game("Phở Run")
  game.draft.setup.set_status(:catalog(:suong_mu), :on)
  gio_ads = Edits { name: "Gió Ads", version: "4.1", new_options: ["Retargeting"] }
  expect game.draft.setup.add(gio_ads) is none

  partner = Partner { name: "Fog Ltd", is_abroad: true }
  records: List<(Feature, Text, List<Practice>)> = [
    (
      :catalog(:suong_mu),
      "Their email of 6 January",
      [Practice { kind: :gameplay, purpose: :analytics, partner }],
    ),
    (
      Component.added(1).core(),
      "Their notes",
      [Practice { kind: :ad_activity, purpose: :advertising, partner }],
    ),
    (:added(AddedFeature { component: 1, option: 1 }), "Our traffic test", []),
  ]

  for (feature, source, practices) in records {
    record = Statement { source, practices, collects_nothing: practices.is_empty() }
    game.draft.setup.set_statement(feature, record)
  }

  game
}

// Chè Match is open, with no components.
fn open_after(games: [Game]) -> BrowserTab {
  tab = open_with_games(games.map(it => json.encode(it)), "/components")
  add_game(tab, "Chè Match")
  tab
}

fn add_replay(tab: BrowserTab) {
  tab.visit(replay_card)
  add_component(tab, "Sương Mù Replay")
}

fn switch_to(tab: BrowserTab, game: Str) {
  tab.click("Games")
  tab.click(css("[role=menuitemradio]", text: game))
}

fn delete_open_game(tab: BrowserTab) {
  for step in ["Games", "Delete this game…", "Delete it"] { tab.click(step) }
}

fn forget_replay(tab: BrowserTab) {
  tab.visit(replay_card)
  for step in ["Edit record of Session replays", "Forget this record", "Forget it"] {
    tab.click(step)
  }
}

fn offers(tab: BrowserTab) -> List<Text> { tab.texts(css(".offer p, .offer li, .offer button")) }

fn records(tab: BrowserTab) -> List<Text> {
  tab.texts(css(".practices li, .record:not(.unknown) > p"))
}

fn unknowns(tab: BrowserTab) -> List<Text> { tab.texts(css(".gap")) }

fn declared(tab: BrowserTab, screen: Str = "Declaration") -> List<Text> {
  tab.click(screen)
  shown_lines(tab)
}

test "an offer counts for nothing until it's taken, and then counts as any record does" {
  set_time_limit(120s)
  tab = open_after([giver()])
  add_replay(tab)
  expect offers(tab) == replay_offer("Phở Run") and records(tab) == []
  expect unknowns(tab) == ["Not known yet: Sương Mù Replay"]
  tab.visit("/questionnaire")
  tab.click("Is gameplay activity collected? No")
  expect tab.attribute("Is gameplay activity collected? No", "aria-pressed") == "true"
  fill_the_blanks(tab)
  expect shown_lines(tab) == [] and tab.is_disabled("Finish declaration")

  tab.visit(replay_card)
  tab.click(take_replay)
  expect offers(tab) == [] and records(tab) == taken and unknowns(tab) == []
  expect tab.is_focused(css(".record"))
  tab.visit("/questionnaire")
  expect tab.is_visible("Is gameplay activity collected? Your “No” is now contradicted by:")
  expect declared(tab) == [gameplay_row]
}

fn released_with_replay() -> BrowserTab {
  tab = open_after([giver()])
  add_replay(tab)
  tab.visit("/questionnaire")
  tab.click("Is gameplay activity collected? No")
  tab.visit(replay_card)
  tab.click(take_replay)
  tab.visit("/questionnaire")
  tab.click("Is gameplay activity collected? Yes")
  fill_the_blanks(tab)
  tab.click("Finish declaration")
  tab
}

test "a record that's taken stays as it is when its first game changes it, or is deleted" {
  set_time_limit(120s)
  tab = released_with_replay()
  before = backup_of(tab)
  switch_to(tab, "Phở Run")
  tab.visit(replay_card)
  tab.click("Edit record of Session replays")
  tab.type("Data on line 1", "Crash data")
  tab.click("Save record")
  expect records(tab)[0] == "Crash data for analytics, {with_fog}"

  if each(false, true) {
    delete_open_game(tab)
    tab.reload()
  }

  switch_to(tab, "Chè Match")
  expect offers(tab) == [] and records(tab) == taken
  expect declared(tab) == [gameplay_row] and declared(tab, screen: "Releases") == [gameplay_row]
  expect backup_of(tab) == before
}

test "a record that's forgotten is offered again, and taking it ends the doubt" {
  set_time_limit(120s)
  tab = released_with_replay()
  forget_replay(tab)
  switch_to(tab, "Phở Run")
  expect records(tab) == taken and backup_of(tab) == json.encode(giver())
  switch_to(tab, "Chè Match")
  expect offers(tab) == replay_offer("Phở Run")
  for step in ["Declaration", "Changes since 1.0"] { tab.click(step) }
  expect tab.texts(css(".group h2, .group li"))
    == ["Not known yet", "? {gameplay} Everyone · Sương Mù Replay"]
  tab.visit("/questionnaire")
  expect tab.texts(css(".objection > strong"))
    == [
      "Is gameplay activity collected?",
      "Is gameplay activity shared?",
      "Is any data collected from children under 13?",
      "Is data from players in Vietnam shared with a company abroad?",
    ].map(it => "{it} Your “Yes” is waiting for the record of Sương Mù Replay.")

  tab.visit(replay_card)
  tab.click(take_replay)
  for step in ["Declaration", "Changes since 1.0"] { tab.click(step) }
  expect tab.has_text(css(".report"), "Nothing has changed.")
  expect not tab.is_disabled("Finish declaration")
}
