// All the studio's games as one value, and how that's read from the text that's stored.
import json { Json, RawJson }
import ../rules/game { Game }

// An unreadable game is kept as it was written, and is tried again at each visit.
pub type Saved {
  pub readonly games: Map<Int, Game>,
  unreadable: Map<Int, RawJson> = Map(),
  next_id: Int,
}
  claim every id, _ in @games { id < @next_id }

pub Saved is Json {
  is_saved = true
  unreadable as "set_aside"
}

pub fn Saved.new(first: Game) -> Saved {
  Saved { games: Map.of([first], it => (1, it)), next_id: 2 }
}

pub fn Saved.change<R: Owned>(edit self, id: Int, make_change: pure fn(edit Game) -> R) -> R? {
  claim keeps_other_games(old self, self, id)

  if edit @games.get(id) is some(found) { some(make_change(edit found)) } else { none }
}

pub spec fn keeps_other_games(before: Saved, after: Saved, id: Int) -> Bool {
  every other: Int {
    other == id or identical(after.games.get(other), before.games.get(other))
  }
}

// Returns the game's id.
pub fn Saved.add(edit self, take added: Game) -> Int {
  // A backup replaces nothing, and keeps its name, its draft and its releases.
  claim every id, other in old @games { id != result and identical(@games.get(id), some(other)) }
  claim identical(@games.get(result), some(old added))

  @games[@next_id] = added
  @next_id += 1
  @next_id - 1
}

pub fn Saved.delete(edit self, id: Int) {
  claim not @games.has(id) and keeps_other_games(old self, self, id)

  @games.retain((other, _) => other != id)
}

// The same text, with each game left as it was written. It's written back no longer than it was.
data RawSaved { games: Map<Int, RawJson>, unreadable: Map<Int, RawJson>? = none, next_id: Int }

RawSaved is Json { unreadable as "set_aside" }

// Returns none if the text as a whole is unreadable.
pub fn read_saved(text: Str) -> Saved? {
  if json.try_decode<Saved>(text) is some(whole) and whole.unreadable.is_empty() { return whole }

  // Each game is read by itself, so that an unreadable one takes no other with it.
  raw = try json.try_decode<RawSaved>(text)
  var saved = Saved { games: Map(), next_id: raw.next_id }
  for entries in [raw.games, raw.unreadable else Map()] {
    for id, written in entries {
      if id >= saved.next_id or saved.games.has(id) or saved.unreadable.has(id) { return none }
      match json.try_decode<Game>(written.text()) {
        some(game) => saved.games[id] = game
        none => saved.unreadable[id] = written
      }
    }
  }

  saved
}

pub fn Saved.unreadable_games(self) -> List<Text> { @unreadable.values().map(it => "{it.text()}") }

pub fn Saved.drop_unreadable(edit self, game: Str) {
  @unreadable.retain((_, written) => written.text() != game)
}

// The stored text without an unreadable game, or none if it has no such game. The others stay as
// they were written, so it needs no more room.
pub fn without_unreadable(stored: Str, game: Str) -> Text? {
  if read_saved(stored)?.unreadable_games().has(game) != true { return none }

  var raw = try json.try_decode<RawSaved>(stored)
  raw.games.retain((_, written) => written.text() != game)
  if edit raw.unreadable is some(others) { others.retain((_, written) => written.text() != game) }
  json.encode(raw)
}
