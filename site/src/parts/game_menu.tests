import test_tabs { css, open_tab }
import ../helpers { add_game }

with test_tabs

test "a new game goes from nothing to its first declaration" {
  tab = open_tab("/")
  add_game(tab, "Kites")
  expect tab.is_visible("Nothing is recorded as collected.")
  tab.click("Releases")
  expect tab.is_visible("Nothing has been declared for this game yet.")
  tab.click("Overview")
  expect tab.texts(css(".readiness span")) == ["30 unanswered questions to settle."]
  tab.click("Open the questionnaire")
  tab.click("Fill the blanks from the components")
  tab.click("Next: the declaration")
  tab.click("Finish declaration")
  expect tab.texts(css(".versions strong")) == ["1.0"]
  expect tab.is_visible("This game collects no player data.")
}

test "a new game needs a name, and can take another's components but not its answers" {
  tab = open_tab("/")
  tab.click("Games")
  tab.click("New game…")
  tab.type("Name of the game", each("  ", "\u{200b}"))
  expect tab.is_disabled("Save")
  tab.type("Name of the game", "Kites")
  tab.click("Start with the components of Bánh Mì Dash")
  tab.click("Save")
  expect tab.count(css(".component")) == 7
  expect tab.texts(css("nav .count")) == ["1 to settle", "30 to settle"]
}

test "Undo mends the game that it came from, and not the one that's open" {
  tab = open_tab("/components")
  tab.click("Remove Sen Ads")
  add_game(tab, "Kites")
  tab.click("Undo")
  expect tab.count(css(".component")) == 0
  tab.click("Games")
  tab.click("Bánh Mì Dash")
  expect tab.count(css(".component")) == 7
}

test "a finished declaration keeps the name that the game had" {
  tab = open_tab("/releases")
  tab.click("Games")
  tab.click("Rename this game…")
  tab.type("Name of the game", "Phở Dash")
  tab.click("Save")
  expect tab.texts(css(".paper h2")) == ["Bánh Mì Dash"]
  tab.click("Declaration")
  expect tab.texts(css(".paper h2")) == ["Phở Dash"]
}

test "the last game can be deleted, and stays deleted" {
  tab = open_tab("/")
  tab.click("Games")
  tab.click("Delete this game…")
  tab.click("Delete it")
  tab.reload()
  expect tab.is_visible("No games yet")
  tab.click("Open the sample")
  expect tab.count(css(".blocker")) == 6
}
