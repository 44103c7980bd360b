import test_tabs { BrowserTab, css, open_tab }
import ../helpers { hollow_game, open_backup, open_with_saved }

with test_tabs

fn backup_of(tab: BrowserTab) -> Text {
  tab.click("Games")
  tab.click("Save a backup of this game")
  tab.downloads()[0].text()
}

test "a backup opens in another browser, beside a game of the same name" {
  tab = open_tab("/components")
  tab.click("Remove Sen Ads")
  other = open_tab("/components", browser: "other")
  open_backup(other, backup_of(tab))
  expect other.count(css(".component")) == 6
  other.click("Releases")
  expect other.texts(css(".versions strong")) == ["1.4", "1.3"]
  other.click("Games")
  expect other.texts(css("[role=menuitemradio]")) == ["Bánh Mì Dash", "Bánh Mì Dash (2)"]
}

test "a backup that's cut short, has a false answer or repeats a version is refused" {
  tab = open_tab("/")
  text = backup_of(tab)
  open_backup(
    tab,
    each(
      "{text.first_bytes(500)}",
      text.replace(`["leaves_vietnam",true]`, `["leaves_vietnam",false]`),
      text.replace(`"version":"1.3"`, `"version":"1.4"`),
    ),
  )
  expect tab.is_visible("That file isn't a backup from this page, or it's damaged.")
}

test "a release that could never have been finished is refused, in a backup or in storage" {
  tab = open_tab("/releases")
  open_backup(tab, hollow_game)
  expect tab.is_visible("That file isn't a backup from this page, or it's damaged.")
  expect tab.stored(:local, "studio") is none

  reopened = open_with_saved(`{"next_id":2,"games":[[1,` + hollow_game + `]]}`, "/releases")
  expect reopened.has_text(css("main [role=alert]"), "couldn't be read")
  expect reopened.is_visible("No games yet") and reopened.count(css(".paper")) == 0
}
