import test_tabs { BrowserTab, css, open_tab }
import ../testing/page_steps { add_game, backup_of, fill_the_blanks, open_backup, set_version }
import ../testing/sample_games { gio_ads_card, hollow_game, pho_run_updated }
import ../testing/stored_games { open_game, open_with_games }

with test_tabs

fn finish_che_match() -> BrowserTab {
  tab = open_tab("/")
  add_game(tab, "Chè Match")
  fill_the_blanks(tab)
  tab.click("Finish declaration")
  tab
}

test "a backup opens in another browser, beside a game of the same name" {
  tab = open_tab("/components")
  tab.click("Remove Sen Ads")
  other = open_tab("/components", browser: "other")
  open_backup(other, backup_of(tab))
  expect other.count(css(".component")) == 6
  other.click("Releases")
  expect other.texts(css(".versions strong")) == ["1.4", "1.3"]
  other.click("Games")
  expect other.texts(css("[role=menuitemradio]")) == ["Bánh Mì Dash", "Bánh Mì Dash (2)"]
}

test "a backup's number is on the page's controls, and in nothing that leaves the page" {
  tab = finish_che_match()
  open_backup(tab, backup_of(tab))
  for step in ["Declaration", "Finish declaration"] { tab.click(step) }
  expect tab.texts(css(".versions strong, .paper h2")) == ["1.1", "1.0", "Chè Match"]
  for part in ["For players", "Changes since 1.0", "Store answers"] {
    tab.click(part)
    tab.click("Download")
  }

  expect json.try_decode<Game>(backup_of(tab))?.name == "Chè Match"
  expect tab.downloads().size == 5
  for file in tab.downloads() {
    for words in [file.name, file.text()] {
      expect words.contains("Chè Match") and not words.contains("(2)")
    }
  }

  expect tab.texts(css(".game-menu .opener")) == ["Chè Match (2)"]
  tab.click("Games")
  expect tab.texts(css("[role=menuitemradio]")) == ["Bánh Mì Dash", "Chè Match", "Chè Match (2)"]
  tab.click("Delete this game…")
  expect tab.is_visible("Delete Chè Match (2)?")
}

test "a game that's renamed to a name in use keeps it, and still has an entry of its own" {
  tab = finish_che_match()
  open_backup(tab, backup_of(tab))
  add_game(tab, "Kites")
  for step in ["Games", "Rename this game…"] { tab.click(step) }
  tab.type("Name of the game", "Chè Match")
  for step in ["Save", "Declaration", "Games"] { tab.click(step) }
  expect tab.texts(css("[role=menuitemradio]"))
    == ["Bánh Mì Dash", "Chè Match", "Chè Match (2)", "Chè Match (3)"]
  expect tab.texts(css(".paper h2")) == ["Chè Match"]

  tab.click("Rename this game…")
  expect tab.value("Name of the game") == "Chè Match"
}

test "a backup that's cut short, has a false answer or repeats a version is refused" {
  tab = open_tab("/")
  text = backup_of(tab)
  open_backup(
    tab,
    each(
      "{text.first_bytes(500)}",
      text.replace(`["leaves_vietnam",true]`, `["leaves_vietnam",false]`),
      text.replace(`"version":"1.3"`, `"version":"1.4"`),
    ),
  )
  expect tab.is_visible("That file isn't a backup from this page, or it's damaged.")
}

test "a backup whose release has no version is refused, and in storage it's kept as unreadable" {
  tab = open_tab("/releases")
  edited = backup_of(tab).replace(`"version":"1.4"`, each(`"version":""`, `"version":" "`))
  open_backup(tab, edited)
  expect tab.is_visible("That file isn't a backup from this page, or it's damaged.")
  expect tab.stored(:local, "studio") is none

  reopened = open_with_games([edited], "/releases")
  expect reopened.is_visible("No games yet") and reopened.count(css(".unreadable")) == 1
}

test "a release that could never have been finished is refused, in a backup or in storage" {
  tab = open_tab("/releases")
  open_backup(tab, hollow_game)
  expect tab.is_visible("That file isn't a backup from this page, or it's damaged.")
  expect tab.stored(:local, "studio") is none

  reopened = open_with_games([hollow_game], "/releases")
  expect reopened.has_text(css("main [role=alert]"), "couldn't be read")
  expect reopened.is_visible("No games yet") and reopened.count(css(".paper")) == 0
}

test "a backup has an added component's records for every version" {
  other = open_tab("/", browser: "other")
  open_backup(other, backup_of(open_game(pho_run_updated(), "/")))
  other.visit(gio_ads_card)
  expect other.count(css(".practices li")) == 3
  set_version(other, "4.1")
  expect other.count(css(".practices li")) == 2 and other.count(css(".gap")) == 0
}

test "a backup is refused if a release doesn't agree with its added component" {
  text = json.encode(pho_run_updated())
  (start, some(latest)) = text.cut_text(`"version":"1.1"`) else panic("1.1 was finished")
  disclosure = `{"stet_version":2,"feature":{"component":1,"option":1},"practice":{"kind":"ad_id",`
    + `"purpose":"targeting","partner":{"name":"Fog Ltd","is_abroad":true}},`
    + `"audiences":["vn_adult","us_adult","other_adult"]},`
  without_ad_id = latest.replace(disclosure, "")
  damaged = each(
    without_ad_id,
    without_ad_id.replace(`"ad_id"},true]`, `"ad_id"},false]`),
    latest.replace(`"version":"4.2","category"`, `"version":"4.1","category"`),
    latest.replace(`"name":"Gió Ads"`, `"name":" "`),
    latest.replace(`[1,"Retargeting"]`, ""),
    latest.replace(`"next_id":2`, `"next_id":1`),
  )

  tab = open_tab("/")
  open_backup(tab, start + `"version":"1.1"` + damaged)
  expect tab.is_visible("That file isn't a backup from this page, or it's damaged.")
}
