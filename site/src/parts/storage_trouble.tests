// What the page does when it can't save, or can't read what's stored.
import json
import test_tabs { BrowserTab, css, open_tab }
import ../rules/game { Game }
import ../sample { sample_game }
import ../testing/page_steps { add_game, open_backup, settled_sample }
import ../testing/sample_games { hollow_game }
import ../testing/stored_games { open_with_games, open_with_saved, stored_text }

with test_tabs

const warnings = css("main [role=alert]")

fn delete_first(tab: BrowserTab) {
  for step in ["Delete unreadable item 1", "Delete it"] { tab.click(step) }
}

fn open_game_name(tab: BrowserTab) -> List<Text> { tab.texts(css(".game-menu .opener")) }

test "a declaration that couldn't be saved says so" {
  tab = settled_sample()
  expect tab.count(warnings) == 0
  tab.set_storage_full(true)
  tab.click("Finish declaration")
  expect tab.has_text(warnings, "couldn't save your latest changes")
  expect tab.texts(css(".versions strong")) == ["1.5", "1.4", "1.3"]
}

test "saved games that can't be read are reported, and aren't written over" {
  tab = open_with_saved("\{ damaged", "/components")
  expect tab.has_text(warnings, "couldn't be read")
  tab.click("Enable Sen Ads")
  expect tab.stored(:local, "studio.unread") == "\{ damaged"
}

test "saved games aren't loaded if the next one added would replace one of them" {
  tab = open_with_saved(stored_text([json.encode(Game("Kites"))], next_id: 1), "/releases")
  expect tab.has_text(warnings, "couldn't be read")
}

test "a game that can't be read leaves the others as they were" {
  tab = open_with_games([json.encode(Game("Kites")), hollow_game], "/components")
  expect tab.texts(css("hgroup .eyebrow")) == ["Kites · draft 1.0"]
  expect tab.has_text(warnings, "couldn't be read")
}

type Damage = intact | false_answer | newer_component | missing_field | not_a_game

fn saved_game(name: Str, damage: Damage) -> Text {
  var game = sample_game()
  game.name = name
  text = json.encode(game)
  match damage {
    :intact => text
    :false_answer => text.replace(`["leaves_vietnam",true]`, `["leaves_vietnam",false]`)
    :newer_component => text.replace(`"suong_mu"`, `"from_next_year"`)
    :missing_field => text.replace(`"draft"`, `"drift"`)
    :not_a_game => json.encode(name)
  }
}

fn download_unreadable(tab: BrowserTab) -> List<Text> {
  for number in 1..=tab.count(css(".unreadable")) { tab.click("Download unreadable item {number}") }
  tab.downloads().map(it => it.text())
}

test "every saved game is either in the menu or there to download, even after more is saved" {
  saved = [("Kites", each(Damage.all)), ("Boats", each(Damage.all))]
  tab = open_with_games(saved.map(((name, damage)) => saved_game(name, damage)), "/releases")
  add_game(tab, "Lanterns")
  tab.reload()

  damaged = saved.filter(it => it.1 != :intact).map(((name, damage)) => saved_game(name, damage))
  expect download_unreadable(tab) == damaged
  tab.click("Games")
  intact = saved.filter(it => it.1 == :intact).map(it => "{it.0}")
  expect tab.texts(css("[role=menuitemradio]")) == intact + ["Lanterns"]
}

test "saved text that has no games to be read is there to download, even after more is saved" {
  damaged = each("\{ damaged", "[]", stored_text([hollow_game], next_id: 1))
  tab = open_with_saved(damaged, "/releases")
  add_game(tab, "Lanterns")
  tab.reload()
  expect download_unreadable(tab) == [damaged]
}

test "a game that was kept as unreadable comes back once it can be read" {
  saved = `{"next_id":3,"games":[],"set_aside":[[2,` + json.encode(Game("Kites")) + `]]}`
  tab = open_with_saved(saved, "/components")
  expect tab.texts(css("hgroup .eyebrow")) == ["Kites · draft 1.0"]
  expect tab.count(css(".unreadable")) == 0
}

test "what can't be read is deleted one item at a time, and only after asking" {
  tab = open_with_games([hollow_game, json.encode(Game("Kites")), "7"], "/components")
  tab.store(:local, "studio.unread", "\{ damaged")
  tab.click("Delete unreadable item 1")
  tab.click("Cancel")
  expect tab.count(css(".unreadable")) == 3

  for number in [3, 1] {
    tab.click("Delete unreadable item {number}")
    tab.click("Delete it")
  }

  tab.reload()
  expect download_unreadable(tab) == ["7"]
  expect tab.texts(css("hgroup .eyebrow")) == ["Kites · draft 1.0"]
}

test "more unreadable text than there's room to copy can be downloaded and deleted at once" {
  set_time_limit(120s)  // Storing millions of characters takes seconds.
  damaged = "\{\"Phở\": " + "x".repeat(3_100_000)
  tab = open_with_saved(damaged, "/releases")
  expect tab.texts(css("main [role=alert] button")) == ["Download", "Delete"]
  tab.click("Download unreadable item 1")
  is_exact = tab.downloads()[0].text() == damaged
  expect is_exact and tab.count(warnings) == 1

  for step in ["Delete unreadable item 1", "Cancel"] { tab.click(step) }
  tab.reload()
  is_kept = tab.stored(:local, "studio") == damaged
  expect is_kept

  delete_first(tab)
  open_backup(tab, json.encode(Game("Kites")))
  tab.reload()
  expect open_game_name(tab) == ["Kites"] and tab.count(warnings) == 0
}

test "a little unreadable text can be downloaded and deleted at once, though storage is full" {
  tab = open_with_saved("0123456789", "/releases")
  tab.set_storage_full(true)
  tab.reload()
  expect tab.texts(css("main [role=alert] button")) == ["Download", "Delete"]
  tab.click("Download unreadable item 1")
  expect tab.downloads()[0].text() == "0123456789"
  delete_first(tab)
  expect tab.stored_keys(:local) == [] and tab.count(warnings) == 0
}

test "a backup that couldn't be saved beside unreadable text is saved once that's deleted" {
  set_time_limit(120s)  // Storing millions of characters takes seconds.
  tab = open_with_saved("x".repeat(3_100_000), "/releases")
  open_backup(tab, json.encode(Game("Kites")))
  expect tab.texts(warnings)[0].contains("couldn't save your latest changes")
  delete_first(tab)
  expect tab.count(warnings) == 0
  tab.reload()
  expect open_game_name(tab) == ["Kites"] and tab.stored_keys(:local) == ["studio"]
}

// What the damage has taken: all the games, one of them, or all of them at an earlier visit.
type Place = everything | one_game | earlier

// Chromium's limit, in characters of keys and values.
const room = 5 * 1024 * 1024

fn open_unreadable(place: Place, damaged: Str) -> BrowserTab {
  if place == :everything { return open_with_saved(damaged, "/releases") }

  kites = json.encode(Game("Kites"))
  tab = open_with_games(if place == :one_game { [kites, damaged] } else { [kites] }, "/releases")
  if place == :earlier { tab.store(:local, "studio.unread", damaged) }
  tab
}

fn fill_storage(tab: BrowserTab) {
  used = tab.stored_keys(:local).sum(key => key.size + (tab.stored(:local, key)?.size else 0))
  tab.store(:local, "filler", "y".repeat(room - used - "filler".size))
}

// It looks under every key, since the library makes copies of its own.
fn is_stored(tab: BrowserTab, text: Str) -> Bool {
  tab.stored_keys(:local).any(key => tab.stored(:local, key)?.contains(text) == true)
}

test "unreadable text can be downloaded while it's stored, and is stored nowhere once deleted" {
  set_time_limit(120s)  // Storing millions of characters takes seconds.
  (place, is_large) = (each(Place.all), each(false, true))
  damaged = json.encode("damaged" + "x".repeat(if is_large { 2_700_000 } else { 0 }))
  tab = open_unreadable(place, damaged)
  if each(false, true) { fill_storage(tab) }
  tab.reload()
  if each(false, true) { add_game(tab, "Boats") }

  tab.click("Download unreadable item 1")
  is_exact = tab.downloads()[0].text() == damaged
  expect is_exact
  delete_first(tab)
  expect not is_stored(tab, "damaged") and tab.count(css(".unreadable")) == 0

  // No later save brings it back, and no game that could be read has gone with it.
  tab.store(:local, "filler", none)
  add_game(tab, "Lanterns")
  expect not is_stored(tab, "damaged")
  tab.reload()
  expect tab.count(warnings) == 0 and is_stored(tab, "Kites") == (place != :everything)
}

test "an unreadable game that the browser won't let go of is still there to download" {
  tab = open_unreadable(:one_game, "77777")
  if each(false, true) { add_game(tab, "Boats") }
  tab.set_storage_full(true)
  if each(false, true) { add_game(tab, "Lanterns") }
  delete_first(tab)
  expect is_stored(tab, "77777") and tab.count(css(".unreadable")) == 1
}

fn fail_to_add(tab: BrowserTab, name: Str) {
  tab.set_storage_full(true)
  add_game(tab, name)
  tab.set_storage_full(false)
}

test "deleting an unreadable game saves a tab's unsaved changes, but never over another tab's" {
  tab = open_unreadable(:one_game, "77777")
  if each(false, true) { add_game(tab, "Drums") }
  fail_to_add(tab, "Boats")
  has_other_saved = each(false, true)
  if has_other_saved { add_game(open_tab("/releases"), "Lanterns") }

  delete_first(tab)
  expect not is_stored(tab, "77777") and is_stored(tab, "Kites")
  expect (is_stored(tab, "Boats"), is_stored(tab, "Lanterns"))
    == (not has_other_saved, has_other_saved)
  expect tab.count(warnings) == if has_other_saved { 1 } else { 0 }
}

test "deleting one unreadable text leaves another as it was" {
  tab = open_with_saved("newer damage", "/releases")
  tab.store(:local, "studio.unread", "older damage")
  if each(false, true) { fail_to_add(tab, "Boats") }
  (number, left) = each((1, "older damage"), (2, "newer damage"))
  for step in ["Delete unreadable item {number}", "Delete it"] { tab.click(step) }
  tab.click("Download unreadable item 1")
  expect tab.downloads()[0].text() == left and tab.count(css(".unreadable")) == 1
}

test "games that another tab saves in place of unreadable text aren't deleted with it" {
  set_time_limit(120s)  // Storing millions of characters takes seconds.
  tab = open_with_saved("x".repeat(each(10, 2_700_000)), "/releases")
  if each(false, true) { fail_to_add(tab, "Boats") }

  tab.click("Delete unreadable item 1")
  other = open_tab("/releases")
  if each(false, true) { delete_first(other) }
  add_game(other, "Kites")
  is_saved = is_stored(other, "Kites")
  tab.click("Delete it")
  expect is_stored(tab, "Kites") == is_saved
  expect not is_stored(tab, "xxxxxxxxxx") and tab.count(css(".unreadable")) == 0
}

test "a backup that was stored in place of the games is deleted without the game that it opened as" {
  backup = json.encode(Game("Kites"))
  tab = open_with_saved(backup, "/releases")
  open_backup(tab, backup)
  delete_first(tab)
  tab.reload()
  expect open_game_name(tab) == ["Kites"] and tab.count(warnings) == 0
}

// An earlier edition's "Delete" left such a copy, and so can a tab that's failing to save.
test "a copy of an unreadable game that has outlasted it can be downloaded and deleted" {
  tab = open_unreadable(:one_game, "77777")
  before = tab.stored(:local, "studio")
  delete_first(tab)
  tab.store(:local, "studio.replaced", before)
  tab.reload()
  tab.click("Download unreadable item 1")
  expect tab.downloads()[0].text() == "77777"
  delete_first(tab)
  expect not is_stored(tab, "77777") and is_stored(tab, "Kites") and tab.count(warnings) == 0
}

test "a change that's saved over unreadable text leaves one warning, and outlasts that text" {
  tab = open_with_saved("0123456789", "/components")
  expect tab.texts(warnings)[0].starts_with("The games saved in this browser couldn't be read")
  tab.click("Enable Sen Ads")
  tab.reload()
  [warning] = tab.texts(warnings) else panic("there's one warning")
  expect warning.starts_with(
    "Something saved in this browser couldn't be read, so a game may be missing."
  )

  delete_first(tab)
  tab.reload()
  expect tab.count(warnings) == 0 and not tab.is_checked("Enable Sen Ads")
}

test "only the text that the sample stands in for says so, and only until a save fails" {
  tab = open_with_saved("newer damage", "/releases")
  tab.store(:local, "studio.unread", "older damage")
  expect tab.texts(css(".unreadable p")).map(it => it.contains("this is the sample"))
    == [true, false]
  fail_to_add(tab, "Boats")
  expect tab.texts(css(".unreadable p")).map(it => it.contains("this is the sample"))
    == [false, false]
}
