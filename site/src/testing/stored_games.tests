// Opens the page in a browser that already has something stored.
import json
import test_tabs { BrowserTab, open_blank_tab }
import ../rules/game { Game }

pub fn open_with_saved(text: Str, address: Str) -> BrowserTab {
  tab = open_blank_tab()
  tab.store(:local, "studio", text)
  tab.visit(address)
  tab
}

// Each game is given as its backup would have it. Their ids count from 1.
pub fn open_with_games(games: [Text], address: Str) -> BrowserTab {
  entries = List.filled_by(games.size, at => "[{at + 1},{games[at]}]").join(",")
  open_with_saved("\{\"next_id\":{games.size + 1},\"games\":[{entries}]}", address)
}

pub fn open_game(game: Game, address: Str) -> BrowserTab {
  open_with_games([json.encode(game)], address)
}
