import json
import test_tabs { BrowserTab, css, open_tab }
import ../testing/page_steps {
  add_component, add_game, delete_open_game, fill_line, fill_the_blanks, set_version, start_record,
}
import ../testing/sample_games { gio_ads_card, pho_run, pho_run_updated }
import ../testing/stored_games { open_game, open_with_games }

with test_tabs

test "a new game goes from nothing to its first declaration" {
  tab = open_tab("/")
  add_game(tab, "Kites")
  expect tab.is_visible("Nothing is recorded as collected.")
  tab.click("Releases")
  expect tab.is_visible("Nothing has been declared for this game yet.")
  tab.click("Overview")
  expect tab.texts(css(".readiness span")) == ["30 unanswered questions to settle."]
  tab.click("Open the questionnaire")
  tab.click("Fill the blanks from the components")
  tab.click("Next: the declaration")
  tab.click("Finish declaration")
  expect tab.texts(css(".versions strong")) == ["1.0"]
  expect tab.is_visible("This game collects no player data.")
}

test "a new game needs a name, and can take another's components but not its answers" {
  tab = open_tab("/")
  tab.click("Games")
  tab.click("New game…")
  tab.type("Name of the game", each("  ", "\u{200b}"))
  expect tab.is_disabled("Save")
  tab.type("Name of the game", "Kites")
  tab.click("Start with the components of Bánh Mì Dash")
  tab.click("Save")
  expect tab.count(css(".component")) == 7
  expect tab.texts(css("nav .count")) == ["1 to settle", "30 to settle"]
}

const own_record = "Gameplay activity for game features, not shared"
const replay_record = "Gameplay activity for analytics, not shared"

fn pho_run_with_two_records() -> BrowserTab {
  tab = open_tab("/")
  add_game(tab, "Phở Run")
  start_record(tab, "Our own code", "The game itself")
  fill_line(tab, "Gameplay activity", "Game features", "Not shared")
  tab.click("Save record")
  start_record(tab, "Sương Mù Replay", "Session replays")
  fill_line(tab, "Gameplay activity", "Analytics", "Not shared")
  tab.click("Save record")
  tab
}

fn add_che_match_like_pho_run(tab: BrowserTab) {
  for step in ["Games", "New game…", "Start with the components of Phở Run"] { tab.click(step) }
  tab.type("Name of the game", "Chè Match")
  tab.click("Save")
}

fn record_of(tab: BrowserTab, component: Str) -> List<Text> {
  tab.visit("/components?open={component}")
  tab.texts(css(".practices li"))
}

test "a new game takes another's records, but not that of its own code" {
  tab = pho_run_with_two_records()
  add_che_match_like_pho_run(tab)
  expect tab.texts(css(".component strong")) == ["Sương Mù Replay", "Our own code"]
  expect tab.texts(css(".gap")) == ["Not known yet: Our own code"]
  expect record_of(tab, "suong_mu") == [replay_record]
  fill_the_blanks(tab)
  expect tab.texts(css(".readiness span")) == ["1 unknown component to settle."]
  expect tab.is_disabled("Finish declaration")

  for step in ["Games", "Phở Run"] { tab.click(step) }
  expect record_of(tab, "own_code") + record_of(tab, "suong_mu") == [own_record, replay_record]
}

test "a new game doesn't get the record of own code that was removed, either" {
  tab = pho_run_with_two_records()
  tab.click("Remove Our own code")
  add_che_match_like_pho_run(tab)
  expect tab.texts(css(".component strong")) == ["Sương Mù Replay"]
  add_component(tab, "Our own code")
  expect tab.texts(css(".gap")) == ["Not known yet: Our own code"]

  for step in ["Games", "Phở Run"] { tab.click(step) }
  add_component(tab, "Our own code")
  expect record_of(tab, "own_code") == [own_record]
}

test "a new game takes another's added components, and then goes its own way" {
  tab = open_game(pho_run(), gio_ads_card)
  card = css("#component-added-1")
  original = tab.texts(card)
  add_che_match_like_pho_run(tab)
  tab.visit(gio_ads_card)
  expect tab.texts(card) == original and tab.is_checked("Retargeting: Adults in Vietnam")
  expect tab.texts(css(".gap")) == ["Not known yet: Our own code"]

  set_version(tab, "4.2")
  expect tab.count(css(".gap")) == 3
  for step in ["Games", "Phở Run"] { tab.click(step) }
  expect tab.texts(card) == original
  tab.click("Overview")
  expect tab.texts(css(".readiness strong")) == ["Ready to declare."]
}

test "a new game takes every version's records, and knows which were saved last" {
  tab = open_game(pho_run_updated(), "/")
  add_che_match_like_pho_run(tab)
  tab.visit(gio_ads_card)
  set_version(tab, "4.1")
  expect tab.texts(css(".record p"))
    == List.filled(2, "Recorded by the studio. Source: Their guide")
  set_version(tab, "5")
  tab.click("Record behavior of Retargeting")
  expect tab.has_text(css(".precedent"), "from version 4.2.")
}

test "Undo mends the game that it came from, and not the one that's open" {
  tab = open_tab("/components")
  tab.click("Remove Sen Ads")
  add_game(tab, "Kites")
  tab.click("Undo")
  expect tab.count(css(".component")) == 0
  tab.click("Games")
  tab.click("Bánh Mì Dash")
  expect tab.count(css(".component")) == 7
}

test "a finished declaration keeps the name that the game had" {
  tab = open_tab("/releases")
  tab.click("Games")
  tab.click("Rename this game…")
  tab.type("Name of the game", "Phở Dash")
  tab.click("Save")
  expect tab.texts(css(".paper h2")) == ["Bánh Mì Dash"]
  tab.click("Declaration")
  expect tab.texts(css(".paper h2")) == ["Phở Dash"]
}

test "a saved name stays as it is, and deleting one of two namesakes leaves the other" {
  var second = Game("Kites")
  second.draft.version = "2.0"
  tab = open_with_games([Game("Kites"), second, Game("Kites (2)")].map(it => json.encode(it)), "/")
  for step in ["Games", "Kites (3)"] { tab.click(step) }
  expect tab.texts(css("hgroup .eyebrow")) == ["Kites · draft 2.0"]

  for step in ["Games", "Delete this game…", "Delete it", "Games"] { tab.click(step) }
  expect tab.texts(css("[role=menuitemradio]")) == ["Kites", "Kites (2)"]
  expect tab.texts(css("hgroup .eyebrow")) == ["Kites · draft 1.0"]
}

test "an open menu is numbered anew when another tab deletes a namesake" {
  tab = open_with_games(List.filled(3, json.encode(Game("Kites"))), "/")
  for step in ["Games", "Kites (3)", "Games"] { tab.click(step) }
  other = open_tab("/")
  delete_open_game(other)
  expect tab.texts(css("[role=menuitemradio]")) == ["Kites", "Kites (2)"]
  expect tab.texts(css(".game-menu .opener")) == ["Kites (2)"]
}

test "a phone's menu shows the end of a long name, where its number is" {
  tab = open_with_games(List.filled(2, json.encode(Game("Night Market ".repeat(6)))), "/")
  tab.resize(360, 740)
  tab.click("Games")
  expect not tab.overflows_horizontally(css("[role=menu]"))
}

test "the last game can be deleted, and stays deleted" {
  tab = open_tab("/")
  delete_open_game(tab)
  tab.reload()
  expect tab.is_visible("No games yet")
  tab.click("Open the sample")
  expect tab.count(css(".blocker")) == 6
}
