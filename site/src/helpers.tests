import test_tabs { BrowserTab, css, open_blank_tab, open_tab }

// Opens the sample's declaration with nothing left to settle. Nearby offers are for adults only.
pub fn settled_sample() -> BrowserTab {
  tab = open_tab("/components")
  tab.click("Remove Sương Mù Replay")
  tab.visit("/")
  tab.click("Answer Yes: Is email address collected?")
  tab.click("Answer Yes: Is player ID collected?")
  tab.click("Answer Yes: Is precise location collected?")
  tab.click("Answer Yes: Is precise location shared?")
  tab.click("Turn off for these players")
  tab.click("Review and finish")
  tab
}

pub fn add_game(tab: BrowserTab, name: Str) {
  tab.click("Games")
  tab.click("New game…")
  tab.type("Name of the game", name)
  tab.click("Save")
}

pub fn open_backup(tab: BrowserTab, text: Str) {
  tab.click("Games")
  tab.click("Open a backup…")
  tab.add_file("game.json", "application/json", text.bytes)
  tab.type(css("input[type=file]"), "game.json")
}

pub fn open_with_saved(text: Str, address: Str) -> BrowserTab {
  tab = open_blank_tab()
  tab.store(:local, "studio", text)
  tab.visit(address)
  tab
}
