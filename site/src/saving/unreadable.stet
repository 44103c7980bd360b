// Finds stored text that can't be read, so that it can be downloaded, and deletes it.
//
// It can be under three keys. The last two are copies that the store's slot makes by itself.
// - `games_key` has it where it was found, as the whole text or as a game among the others.
// - `whole_copy_key` gets a whole text that's unreadable, at the next save. If there's no room for
//   that copy, the save fails.
// - `earlier_games_key` gets the text from before any save that drops or moves an unreadable game,
//   if there's room. So that game can outlast its deletion there.
import storage
import ./saved_games { read_saved, without_unreadable }
import ./store { games_key }

const whole_copy_key = "studio.unread"
const earlier_games_key = "studio.replaced"

// Each of these follows the plain text under its key, and none is ever used to save.
live games_text =
  storage.slot(games_key, "", from_text: as_found, to_text: as_is, on.outside_change: follow_text())

live whole_copy = storage.slot(whole_copy_key, "", from_text: as_found, to_text: as_is)
live earlier_games = storage.slot(earlier_games_key, "", from_text: as_found, to_text: as_is)

fn as_found(text: Str) -> Text? { text }

fn as_is(text: Text) -> Text { text }

// `is_all_games` means that it's the whole text under the games' own key.
pub data Unreadable { text: Text, is_all_games: Bool = false }

// The store has read what's stored, unless that's unreadable as a whole or a save has failed.
live among_games: List<Unreadable> = match @games_text.found {
  some(text) if store.is_unreadable or store.has_save_failed => match read_saved(text) {
    some(saved) => saved.unreadable_games().map(it => Unreadable { text: it })
    none => [Unreadable { text, is_all_games: true }]
  }
  else => store.saved.unreadable_games().map(it => Unreadable { text: it })
}

live copies = [@whole_copy.value] + (read_saved(@earlier_games.value)?.unreadable_games() else [])

pub live all: List<Unreadable> = @among_games
  + @copies
    .filter(text => text != "" and not @among_games.any(it => it.text == text))
    .map(text => Unreadable { text })

// The text that the store last followed. If a save has failed and storage no longer has this text,
// another tab has saved since, and this one mustn't write over it.
var last_followed: Text? = Storage.get(:local, games_key)

fn follow_text() {
  if not store.has_save_failed { @last_followed = @games_text.found }
}

// Deletes it from under every key. That goes around the store, whose saves can need room, and would
// copy what they replace.
pub fn delete(text: Str) {
  // This comes first, since the steps below would look like another tab's save.
  stored = Storage.get(:local, games_key)
  has_changes_to_save = store.has_save_failed and stored == @last_followed

  // The copies go before anything is written, since that may need their room.
  if Storage.get(:local, whole_copy_key) == text { erase(whole_copy_key) }
  if Storage.get(:local, earlier_games_key)?.contains(text) == true { erase(earlier_games_key) }

  if stored == text and read_saved(text) is none {
    erase(games_key)
  } else if without_unreadable(stored else "", text) is some(rest) {
    _ = Storage.set(:local, games_key, rest)
  }

  // This comes last, when there's the most room, and nothing is left of the text to be copied.
  if has_changes_to_save {
    store.save_without(text)
    @last_followed = Storage.get(:local, games_key)
  }
}

fn erase(key: Str) { _ = Storage.set(:local, key, none) }
