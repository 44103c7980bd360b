// Keeps the games in the browser's storage, the same in every tab.
import storage
import ../sample { sample_game }
import ./saved_games { Saved, read_saved }

pub const games_key = "studio"

live slot =
  storage.slot(games_key, Saved(sample_game()), from_text: read_saved, shows_notice: false)

// It's the sample while nothing that can be read is stored. After a failed save, it has this tab's
// unsaved changes, and stops following storage.
pub live saved = @slot.value
pub live has_save_failed = @slot.has_failed

// The stored text as a whole is unreadable, and not just a game in it.
pub live is_unreadable = @slot.is_unreadable

pub fn change<R: Owned>(make_change: pure fn(edit Saved) -> R) -> R { @slot.change(make_change) }

// Saves this tab's games over whatever is stored, less one that's unreadable.
pub fn save_without(unreadable_game: Str) {
  var kept = copy @slot.value
  kept.drop_unreadable(unreadable_game)

  // Only `set` makes the slot forget the text that it last read, which it would otherwise put back.
  @slot.set(kept)
}
