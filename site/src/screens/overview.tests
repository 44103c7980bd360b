import test_tabs { BrowserTab, css, open_tab }
import ../testing/page_steps {
  add_game, add_unlisted, edit_added, fill_line, fill_the_blanks, open_backup, shown_lines,
}
import ../testing/sample_games { gio_ads_card }

with test_tabs

test "the blockers are counted down as they're settled" {
  tab = open_tab("/")
  summary = css(".readiness span")
  expect tab.texts(summary) == ["5 contradicted answers and 1 unknown component to settle."]
  expect tab.texts(css(".blocker h3")) == [
    "Sương Mù Replay",
    "Is email address collected?",
    "Is player ID collected?",
    "Is precise location collected?",
    "Is precise location shared?",
    "Is data from anyone under 18 used to target ads?",
  ]

  tab.click("Answer Yes: Is email address collected?")
  tab.click("Record it or take it out")
  tab.click("Remove Sương Mù Replay")
  tab.click("Enable Cổng Làng ID")
  tab.visit("/")
  expect tab.texts(summary) == ["3 contradicted answers and 1 unsupported answer to settle."]

  // Cổng Làng ID was never in a release, so no component is named.
  expect tab.texts(css(".no-source")) == [
    "Answer No, or if the game does this by itself, add “Our own code” in Components and record it there.",
  ]

  tab.click("Answer No: Is email address collected?")
  tab.click(css(".blocker:last-child .cause button"))
  expect tab.texts(css(".cause small")) == ["Adults in Vietnam", "Adults in Vietnam"]
  tab.click(css(".blocker:last-child .cause button"))
  expect tab.texts(summary) == ["Every answer agrees with the components."]
}

test "a double click doesn't also answer the question that moves up" {
  tab = open_tab("/")
  tab.double_click("Answer Yes: Is email address collected?")
  expect tab.count(css(".blocker")) == 5
}

// An earlier edition of the page wrote this file, so don't make it again. Its own code is recorded
// as sharing with Carp Networks in Vietnam, in release 1.0 and in draft 1.1.
const carp_in_vietnam: Str = embed "../golden/carp_in_vietnam.json"

test "a saved record with a company in the wrong country blocks the draft until it's corrected" {
  tab = open_tab("/declaration")
  open_backup(tab, carp_in_vietnam)
  expect tab.is_disabled("Finish declaration")
  expect tab.texts(css(".readiness span, nav .count"))
    == ["1 to settle", "1 wrong-country record to settle."]

  tab.click("See what to settle")
  expect tab.texts(css(".blocker h3, .blocker p")) == [
    "Our own code",
    "Its record puts “Carp Networks” in Vietnam, but the catalog has Carp Networks outside Vietnam.",
  ]

  tab.click("Correct the record")
  expect tab.texts(css("#component-own_code .badge")) == ["Company in the wrong country"]
  tab.click("Edit record of The game itself")
  tab.type("Sharing on line 1", "Shared abroad")
  for step in ["Save record", "Overview"] { tab.click(step) }
  question = "Is data from players in Vietnam shared with a company abroad?"
  expect tab.texts(css(".blocker .eyebrow, .blocker h3"))
    == ["Contradicted · you answered No", question]

  for step in ["Answer Yes: {question}", "Review and finish", "Finish declaration"] {
    tab.click(step)
  }

  expect tab.texts(css(".versions strong")) == ["1.1", "1.0"]
  expect tab.texts(css("tbody td"))[2] == "Carp Networks (outside Vietnam)"
}

test "a release that put a company in the wrong country still reads as it was declared" {
  tab = open_tab("/releases")
  open_backup(tab, carp_in_vietnam)
  expect tab.texts(css(".edition")) == ["Version 1.0 · Declared on 2027-03-01"]
  expect tab.texts(css("tbody td"))
    == ["Gameplay activity", "Game features", "Carp Networks", "Everyone"]
  tab.click("Store answers")
  expect tab.texts(css(".answers li")).last()
    == "Is data from players in Vietnam shared with a company abroad? No"
  expect tab.count(css("main [role=alert]")) == 0
}

// An earlier edition of the page wrote this file, so don't make it again. Its own code is recorded
// as sharing with "Fog Ltd (outside Vietnam)" in Vietnam, in release 1.0 and in draft 1.1.
const fog_in_vietnam: Str = embed "../golden/fog_in_vietnam.json"

test "a saved company in Vietnam whose name says otherwise blocks the draft, and not its release" {
  tab = open_tab("/releases")
  open_backup(tab, fog_in_vietnam)
  declared: List<Text> = ["Ad activity | Advertising | Fog Ltd (outside Vietnam) | Everyone"]
  expect shown_lines(tab) == declared and tab.count(css("main [role=alert]")) == 0
  tab.click("Store answers")
  answers = tab.texts(css(".answers li"))

  tab.click("Declaration")
  expect tab.is_disabled("Finish declaration")
  tab.click("See what to settle")
  expect tab.texts(css(".readiness span, .blocker h3, .blocker p")) == [
    "1 wrong-country record to settle.",
    "Our own code",
    "Its record puts “Fog Ltd (outside Vietnam)” in Vietnam, but that name says it's abroad. "
      + "Leave those words out, and check where it's shared.",
  ]

  for step in ["Correct the record", "Edit record of The game itself"] { tab.click(step) }
  tab.type("Company on line 1", "Fog Ltd")
  for step in ["Save record", "Declaration", "Finish declaration"] { tab.click(step) }
  expect shown_lines(tab) == ["Ad activity | Advertising | Fog Ltd | Everyone"]
  tab.click("Store answers")
  expect tab.texts(css(".versions strong")) == ["1.1", "1.0"]
  expect tab.texts(css(".answers li")) == answers
  tab.visit("/releases?version=1.0")
  expect shown_lines(tab) == declared
}

// Each unsupported question, with the sentence that says what its Yes was true with, if any.
fn former_sources(tab: BrowserTab) -> List<(Text, Text)> {
  tab.visit("/")
  questions = tab.texts(css(".blocker:has(.no-source) h3"))
  sentences = tab.texts(css(".no-source")).map(it => "{it.cut_text("Answer No").0.trim()}")
  List.filled_by(questions.size, at => (copy questions[at], copy sentences[at]))
}

fn was_true_with(names: Str) -> Text { "It was true with {names}, but isn't any more." }

test "once a release is withdrawn, a Yes was true with the components of the one before" {
  tab = open_tab("/components")
  for name in ["Sen Ads", "Tre Metrics", "Đom Đóm Crashes"] { tab.click("Enable {name}") }
  (device_id, crashes) = ("Is device ID collected?", "Is crash data collected?")
  before = Map.of_pairs(former_sources(tab))
  expect before.get(device_id) == was_true_with("Sen Ads, Tre Metrics and Đom Đóm Crashes")
  expect before.get(crashes) == was_true_with("Đom Đóm Crashes")

  for step in ["Releases", "Withdraw 1.4", "Withdraw it"] { tab.click(step) }
  after = Map.of_pairs(former_sources(tab))
  expect after.get(device_id) == was_true_with("Sen Ads and Tre Metrics")
  expect after.get(crashes) == ""
}

test "a Yes was true with a component under its new name, or its released one once it's deleted" {
  tab = open_tab("/")
  add_game(tab, "Kites")
  add_unlisted(tab, "Gió Ads", "4.1", "Advertising", [])
  tab.click("Record behavior of Gió Ads")
  tab.type("How you know", "Their guide")
  fill_line(tab, "Crash data", "Analytics", "Not shared")
  tab.click("Save record")
  fill_the_blanks(tab)
  tab.click("Finish declaration")

  tab.visit(gio_ads_card)
  edit_added(tab, "Gió Ads", "Name", "Gió Network")
  tab.click("Enable Gió Network")
  questions: List<Text> = [
    "Is crash data collected?",
    "Is any data collected from children under 13?",
  ]
  expect former_sources(tab) == questions.map(it => (it, was_true_with("Gió Network")))

  tab.visit("/components")
  for step in ["Remove Gió Network", "Add components", "Delete Gió Network", "Delete it"] {
    tab.click(step)
  }

  expect former_sources(tab) == questions.map(it => (it, was_true_with("Gió Ads")))
}
