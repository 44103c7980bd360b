// Opens the page in a browser that already has something stored.
import json
import test_tabs { BrowserTab, open_blank_tab }
import ../rules/game { Game }

// The text that storage has for these games. Each is given as its backup would have it, and their
// ids count from 1.
pub fn stored_text(games: [Text], next_id: Int? = none) -> Text {
  entries = List.filled_by(games.size, at => "[{at + 1},{games[at]}]").join(",")
  "\{\"next_id\":{next_id else (games.size + 1)},\"games\":[{entries}]}"
}

pub fn open_with_saved(text: Str, address: Str) -> BrowserTab {
  tab = open_blank_tab()
  tab.store(:local, "studio", text)
  tab.visit(address)
  tab
}

pub fn open_with_games(games: [Text], address: Str) -> BrowserTab {
  open_with_saved(stored_text(games), address)
}

pub fn open_game(game: Game, address: Str) -> BrowserTab {
  open_with_games([json.encode(game)], address)
}
