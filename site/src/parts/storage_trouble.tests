import json
import test_tabs { BrowserTab, css }
import ../helpers { open_backup, open_with_saved }
import ../rules/game { Game }

with test_tabs

const warnings = css("main [role=alert]")

fn delete_first(tab: BrowserTab) {
  for step in ["Delete unreadable item 1", "Delete it"] { tab.click(step) }
}

fn open_game_name(tab: BrowserTab) -> List<Text> { tab.texts(css(".game-menu .opener")) }

test "more unreadable text than there's room to copy can be downloaded and deleted at once" {
  set_time_limit(120s)
  damaged = "\{\"Phở\": " + "x".repeat(3_100_000)
  tab = open_with_saved(damaged, "/releases")
  expect tab.texts(css("main [role=alert] button")) == ["Download", "Delete"]
  tab.click("Download unreadable item 1")
  is_exact = tab.downloads()[0].text() == damaged
  expect is_exact and tab.count(warnings) == 1

  for step in ["Delete unreadable item 1", "Cancel"] { tab.click(step) }
  tab.reload()
  is_kept = tab.stored(:local, "studio") == damaged
  expect is_kept

  delete_first(tab)
  open_backup(tab, json.encode(Game("Kites")))
  tab.reload()
  expect open_game_name(tab) == ["Kites"] and tab.count(warnings) == 0
}

test "a little unreadable text can be downloaded and deleted at once, though storage is full" {
  tab = open_with_saved("0123456789", "/releases")
  tab.set_storage_full(true)
  tab.reload()
  expect tab.texts(css("main [role=alert] button")) == ["Download", "Delete"]
  tab.click("Download unreadable item 1")
  expect tab.downloads()[0].text() == "0123456789"
  delete_first(tab)
  expect tab.stored_keys(:local) == [] and tab.count(warnings) == 0
}

test "a backup that couldn't be saved beside unreadable text is saved once that's deleted" {
  set_time_limit(120s)
  tab = open_with_saved("x".repeat(3_100_000), "/releases")
  open_backup(tab, json.encode(Game("Kites")))
  expect tab.texts(warnings)[0].contains("couldn't save your latest changes")
  delete_first(tab)
  expect tab.count(warnings) == 0
  tab.reload()
  expect open_game_name(tab) == ["Kites"] and tab.stored_keys(:local) == ["studio"]
}
