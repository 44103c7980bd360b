import test_tabs { BrowserTab, css }
import ./helpers { hollow_game, open_with_games, open_with_saved }

with test_tabs

test "a game that can't be read leaves the others as they were" {
  tab = open_with_games([json.encode(Game("Kites")), hollow_game], "/components")
  expect tab.texts(css("hgroup .eyebrow")) == ["Kites · draft 1.0"]
  expect tab.has_text(css("main [role=alert]"), "couldn't be read")
}

type Damage = intact | false_answer | newer_component | missing_field | not_a_game

fn saved_game(name: Str, damage: Damage) -> Text {
  var game = sample_game()
  game.name = name
  text = json.encode(game)
  match damage {
    :intact => text
    :false_answer => text.replace(`["leaves_vietnam",true]`, `["leaves_vietnam",false]`)
    :newer_component => text.replace(`"suong_mu"`, `"from_next_year"`)
    :missing_field => text.replace(`"draft"`, `"drift"`)
    :not_a_game => json.encode(name)
  }
}

fn download_unreadable(tab: BrowserTab) -> List<Text> {
  for number in 1..=tab.count(css(".unreadable")) { tab.click("Download unreadable item {number}") }
  tab.downloads().map(it => it.text())
}

test "every saved game is either in the menu or there to download, even after more is saved" (
  damages: [Damage; 3],
) {
  set_time_limit(120s)
  names: List<Text> = ["Kites", "Boats", "Drums"]
  texts = List.filled_by(3, at => saved_game(names[at], damages[at]))
  intact = [0, 1, 2].filter(at => damages[at] == :intact)

  tab = open_with_games(texts, "/releases")
  helpers.add_game(tab, "Lanterns")
  tab.reload()
  expect download_unreadable(tab) == [0, 1, 2].filter(at => not intact.has(at)).map(at => texts[at])
  tab.click("Games")
  expect tab.texts(css("[role=menuitemradio]")) == intact.map(at => names[at]) + ["Lanterns"]
}

test "saved text that has no games to be read is there to download, even after more is saved" {
  damaged = each("\{ damaged", "[]", `{"next_id":1,"games":[[1,` + hollow_game + `]]}`)
  tab = open_with_saved(damaged, "/releases")
  helpers.add_game(tab, "Lanterns")
  tab.reload()
  expect download_unreadable(tab) == [damaged]
}
