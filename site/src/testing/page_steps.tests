// What a person does on the page, and reads from it.
import test_tabs { BrowserTab, css, open_tab }
import ./sample_games { gio_ads_card }

// Opens the sample's declaration with nothing left to settle. Nearby offers are for adults only.
pub fn settled_sample() -> BrowserTab {
  tab = open_tab("/components")
  tab.click("Remove Sương Mù Replay")
  tab.visit("/")
  tab.click("Answer Yes: Is email address collected?")
  tab.click("Answer Yes: Is player ID collected?")
  tab.click("Answer Yes: Is precise location collected?")
  tab.click("Answer Yes: Is precise location shared?")
  tab.click("Turn off for these players")
  tab.click("Review and finish")
  tab
}

pub fn add_game(tab: BrowserTab, name: Str) {
  tab.click("Games")
  tab.click("New game…")
  tab.type("Name of the game", name)
  tab.click("Save")
}

pub fn delete_open_game(tab: BrowserTab) {
  for step in ["Games", "Delete this game…", "Delete it"] { tab.click(step) }
}

// The tab has to be on the Components screen.
pub fn add_component(tab: BrowserTab, label: Str) {
  for step in ["Add components", "Add {label}", "Done"] { tab.click(step) }
}

pub fn start_record(tab: BrowserTab, component: Str, feature: Str) {
  add_component(tab, component)
  tab.click("Options of {component}")
  tab.click("Record behavior of {feature}")
  tab.type("How you know", "Code review")
}

// Fills in the last line of a record's form.
pub fn fill_line(tab: BrowserTab, kind: Str, purpose: Str, sharing: Str, company: Str? = none) {
  number = tab.count(css("form .line"))
  tab.type("Data on line {number}", kind)
  tab.type("Purpose on line {number}", purpose)
  tab.type("Sharing on line {number}", sharing)
  if company is some(name) { tab.type("Company on line {number}", name) }
}

pub fn add_line(tab: BrowserTab, kind: Str, purpose: Str, sharing: Str, company: Str? = none) {
  tab.click("Add a line")
  fill_line(tab, kind, purpose, sharing, company: company)
}

// Leaves the tab on the Declaration screen.
pub fn fill_the_blanks(tab: BrowserTab) {
  tab.visit("/questionnaire")
  tab.click("Fill the blanks from the components")
  tab.click("Next: the declaration")
}

// Fills in the form and saves it. The tab has to be on the Components screen.
pub fn add_unlisted(tab: BrowserTab, name: Str, version: Str, category: Str, options: [Text]) {
  for step in ["Add components", "Add one that isn't listed"] { tab.click(step) }
  tab.type("Name", name)
  tab.type("Version", version)
  tab.type("Category", category)
  for at, option in options {
    tab.click("Add an option")
    tab.type("Name of option {at + 1}", option)
  }

  tab.click("Save component")
}

// The component's card has to be open.
pub fn edit_added(tab: BrowserTab, name: Str, field: Str, text: Str) {
  tab.click("Update or edit {name}")
  tab.type(field, text)
  tab.click("Save component")
}

// Updates Gió Ads. A tab that's already on its card isn't reloaded.
pub fn set_version(tab: BrowserTab, version: Str) {
  if tab.address() != gio_ads_card { tab.visit(gio_ads_card) }
  edit_added(tab, "Gió Ads", "Version", version)
}

pub fn backup_of(tab: BrowserTab) -> Text {
  tab.click("Games")
  tab.click("Save a backup of this game")
  tab.downloads().last()?.text() else panic("nothing was downloaded")
}

// The rows of the declaration that's on screen.
pub fn shown_lines(tab: BrowserTab) -> List<Text> {
  tab.texts(css("tbody td")).chunks(4).map(it => it.join(" | "))
}

pub fn open_backup(tab: BrowserTab, text: Str) {
  tab.click("Games")
  tab.click("Open a backup…")
  tab.add_file("game.json", "application/json", text.bytes)
  tab.type(css("input[type=file]"), "game.json")
}
