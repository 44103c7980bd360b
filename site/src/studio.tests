import test_tabs { BrowserTab, css }
import ./testing/page_steps
import ./testing/sample_games { hollow_game }
import ./testing/stored_games { open_with_games, open_with_saved, stored_text }

with test_tabs

test "a game that can't be read leaves the others as they were" {
  tab = open_with_games([json.encode(Game("Kites")), hollow_game], "/components")
  expect tab.texts(css("hgroup .eyebrow")) == ["Kites · draft 1.0"]
  expect tab.has_text(css("main [role=alert]"), "couldn't be read")
}

type Damage = intact | false_answer | newer_component | missing_field | not_a_game

fn saved_game(name: Str, damage: Damage) -> Text {
  var game = sample_game()
  game.name = name
  text = json.encode(game)
  match damage {
    :intact => text
    :false_answer => text.replace(`["leaves_vietnam",true]`, `["leaves_vietnam",false]`)
    :newer_component => text.replace(`"suong_mu"`, `"from_next_year"`)
    :missing_field => text.replace(`"draft"`, `"drift"`)
    :not_a_game => json.encode(name)
  }
}

fn download_unreadable(tab: BrowserTab) -> List<Text> {
  for number in 1..=tab.count(css(".unreadable")) { tab.click("Download unreadable item {number}") }
  tab.downloads().map(it => it.text())
}

test "every saved game is either in the menu or there to download, even after more is saved" {
  set_time_limit(120s)
  saved = [("Kites", each(Damage.all)), ("Boats", each(Damage.all))]
  tab = open_with_games(saved.map(((name, damage)) => saved_game(name, damage)), "/releases")
  page_steps.add_game(tab, "Lanterns")
  tab.reload()

  damaged = saved.filter(it => it.1 != :intact).map(((name, damage)) => saved_game(name, damage))
  expect download_unreadable(tab) == damaged
  tab.click("Games")
  intact = saved.filter(it => it.1 == :intact).map(it => "{it.0}")
  expect tab.texts(css("[role=menuitemradio]")) == intact + ["Lanterns"]
}

test "saved text that has no games to be read is there to download, even after more is saved" {
  damaged = each("\{ damaged", "[]", stored_text([hollow_game], next_id: 1))
  tab = open_with_saved(damaged, "/releases")
  page_steps.add_game(tab, "Lanterns")
  tab.reload()
  expect download_unreadable(tab) == [damaged]
}

test "a game that was set aside comes back once it can be read" {
  saved = `{"next_id":3,"games":[],"set_aside":[[2,` + json.encode(Game("Kites")) + `]]}`
  tab = open_with_saved(saved, "/components")
  expect tab.texts(css("hgroup .eyebrow")) == ["Kites · draft 1.0"]
  expect tab.count(css(".unreadable")) == 0
}

test "what can't be read is deleted one item at a time, and only after asking" {
  tab = open_with_games([hollow_game, json.encode(Game("Kites")), "7"], "/components")
  tab.store(:local, "studio.unread", "\{ damaged")
  tab.click("Delete unreadable item 1")
  tab.click("Cancel")
  expect tab.count(css(".unreadable")) == 3

  for number in [3, 1] {
    tab.click("Delete unreadable item {number}")
    tab.click("Delete it")
  }

  tab.reload()
  expect download_unreadable(tab) == ["7"]
  expect tab.texts(css("hgroup .eyebrow")) == ["Kites · draft 1.0"]
}
