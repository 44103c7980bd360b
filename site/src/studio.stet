// The studio's games, which are saved in the browser. Every change goes through a function here.
import json { Json, RawJson }
import locale
import storage
import ./rules/added { Edits, Problem }
import ./rules/audience { Audience }
import ./rules/component { AddedFeature, Component, Feature }
import ./rules/flows { derive, misplaced_in }
import ./rules/game { Game }
import ./rules/labels { labels_for }
import ./rules/names { Names }
import ./rules/offers { Offer }
import ./rules/questions { Question }
import ./rules/release { Release }
import ./rules/setup { Statement, Status, Topic }
import ./sample { sample_game }

// A game that can't be read is set aside as it was written, and is tried again at each visit.
type Saved { games: Map<Int, Game>, set_aside: Map<Int, RawJson> = Map(), next_id: Int }
  claim every id, _ in @games { id < @next_id }

Saved is Json { is_saved = true }

// What's saved, before any of its games is read. It's written back no longer than it was.
data Unread { games: Map<Int, RawJson>, set_aside: Map<Int, RawJson>? = none, next_id: Int }

Unread is Json

fn read_saved(text: Str) -> Saved? {
  if json.try_decode<Saved>(text) is some(whole) and whole.set_aside.is_empty() { return whole }

  // Each game is read by itself, so that one that's damaged takes no other with it.
  unread = try json.try_decode<Unread>(text)
  var saved = Saved { games: Map(), next_id: unread.next_id }
  for entries in [unread.games, unread.set_aside else Map()] {
    for id, written in entries {
      if id >= saved.next_id or saved.games.has(id) or saved.set_aside.has(id) { return none }
      match json.try_decode<Game>(written.text()) {
        some(game) => saved.games[id] = game
        none => saved.set_aside[id] = written
      }
    }
  }

  saved
}

fn Saved.set_aside_texts(self) -> List<Text> { @set_aside.values().map(it => "{it.text()}") }

// The stored text without a game that can't be read, or none if it has no such game. The others
// stay as they were written, so it needs no more room.
fn without_damaged(stored: Str, damaged: Str) -> Text? {
  if read_saved(stored)?.set_aside_texts().has(damaged) != true { return none }

  var unread = try json.try_decode<Unread>(stored)
  unread.games.retain((_, written) => written.text() != damaged)
  if edit unread.set_aside is some(set_aside) {
    set_aside.retain((_, written) => written.text() != damaged)
  }

  json.encode(unread)
}

const games_key = "studio"

// If the text as a whole can't be read, the slot copies it here at the next save, or fails to save.
const rescued_key = "studio.unread"

// The slot also copies the text here when a save drops or moves a damaged game, if there's room.
const replaced_key = "studio.replaced"

live store = storage.slot(games_key, first_visit(), from_text: read_saved, shows_notice: false)
live rescued = storage.slot(rescued_key, "", from_text: as_found, to_text: as_is)

live replaced = storage.slot(replaced_key, "", from_text: as_found, to_text: as_is)

// The games as they're stored, whether or not they can be read.
live store_text =
  storage.slot(games_key, "", from_text: as_found, to_text: as_is, on.outside_change: follow_text())

// After a failed save, `store` stops following storage. If that no longer has this text, another
// tab has saved since, and this one mustn't write over it.
var last_followed: Text? = Storage.get(:local, games_key)

fn follow_text() {
  if not @has_save_failed { @last_followed = @store_text.found }
}

fn as_found(text: Str) -> Text? { text }

fn as_is(text: Text) -> Text { text }

// Each tab has its own game open.
live chosen_id = storage.slot("open-game", 0, area: :session)

pub live is_unreadable = @store.is_unreadable
pub live has_save_failed = @store.has_failed
pub live games = @store.value.games

// The slot's value is what's stored, unless that can't be read or a save has failed.
live unreadable_games: List<Text> = match @store_text.found {
  some(text) if @is_unreadable or @has_save_failed =>
    read_saved(text)?.set_aside_texts() else [text]
  else => @store.value.set_aside_texts()
}

live unreadable_copies = [@rescued.value] + (read_saved(@replaced.value)?.set_aside_texts() else [])

pub live unreadable: List<Text> =
  @unreadable_games + @unreadable_copies.filter(it => it != "" and not @unreadable_games.has(it))

pub live open_id = if @games.has(@chosen_id.value) {
  @chosen_id.value
} else {
  @games.keys().first() else 0
}

pub live current = @games.get(@open_id) else Game("")

// What the games menu and the offers call each game, in order. Everything else has its own name.
live game_names = @games.map((_, it) => it.name)
pub live labels = labels_for(@game_names)
pub live open_label: Text? = @games.keys().find(@open_id).map(at => @labels[at])

pub live build = @current.draft.setup
pub live names = Names(@build)
pub live data_flows = derive(@build)
pub live unknowns = @build.unknowns()
pub live misplaced = misplaced_in(@data_flows)

pub live misplaced_records =
  @build.features().filter(feature => @misplaced.any(it => it.feature == feature))

pub live findings = @current.findings()
pub live unanswered = @findings.count(it => it.verdict == :unanswered)

fn first_visit() -> Saved {
  Saved { games: Map.of([sample_game()], it => (1, it)), next_id: 2 }
}

// Returns none if the game has gone, as when another tab has just deleted it.
fn change<R: Owned>(id: Int, make_change: pure fn(edit Game) -> R) -> R? {
  @store.change(saved => saved.change(id, make_change))
}

fn Saved.change<R: Owned>(edit self, id: Int, make_change: pure fn(edit Game) -> R) -> R? {
  claim keeps_other_games(old self, self, id)

  if edit @games.get(id) is some(found) { some(make_change(edit found)) } else { none }
}

spec fn keeps_other_games(before: Saved, after: Saved, id: Int) -> Bool {
  every other: Int {
    other == id or identical(after.games.get(other), before.games.get(other))
  }
}

pub fn open_game(id: Int) { @chosen_id.set(id) }

pub fn add_game(added: Game) { open_game(@store.change(saved => saved.add(added))) }

// Returns the game's id.
fn Saved.add(edit self, take added: Game) -> Int {
  // A backup replaces nothing, and keeps its name, its draft and its releases.
  claim every id, other in old @games { id != result and identical(@games.get(id), some(other)) }
  claim identical(@games.get(result), some(old added))

  @games[@next_id] = added
  @next_id += 1
  @next_id - 1
}

pub fn rename_game(id: Int, name: Str) { _ = change(id, it => it.name = name) }

pub fn delete_game(id: Int) { @store.change(saved => saved.delete(id)) }

fn Saved.delete(edit self, id: Int) {
  claim not @games.has(id) and keeps_other_games(old self, self, id)

  @games.retain((other, _) => other != id)
}

// It goes around the slot, whose saves can need room, and make copies of what they replace.
pub fn delete_unreadable(text: Str) {
  stored = Storage.get(:local, games_key)
  has_changes_to_save = @has_save_failed and stored == @last_followed

  if Storage.get(:local, rescued_key) == text { erase(rescued_key) }
  if Storage.get(:local, replaced_key)?.contains(text) == true { erase(replaced_key) }
  if stored == text and read_saved(text) is none {
    erase(games_key)
  } else if without_damaged(stored else "", text) is some(rest) {
    _ = Storage.set(:local, games_key, rest)
  }

  // Only `set` makes the slot forget the text that it last read, which it would otherwise put back.
  if has_changes_to_save {
    var unsaved = copy @store.value
    unsaved.set_aside.retain((_, written) => written.text() != text)
    @store.set(unsaved)
    @last_followed = Storage.get(:local, games_key)
  }
}

fn erase(key: Str) { _ = Storage.set(:local, key, none) }

// A function takes a game if it can be called after a wait, when another game may be open.
pub fn set_status(game_id: Int, component: Component, status: Status) {
  _ = change(game_id, it => it.draft.setup.set_status(component, status))
}

pub fn switch(game_id: Int, feature: Feature, audiences: [Audience], is_on: Bool) {
  _ = change(game_id, it => it.draft.setup.switch(feature, audiences, is_on))
}

// Returns false if the version or the record is no longer the one that was shown.
pub fn replace_statement(
  game_id: Int,
  topic: Topic,
  shown: Statement?,
  statement: Statement?,
) -> Bool {
  change(game_id, it => it.draft.setup.replace_statement(topic, shown, statement)) else false
}

// Returns false if another tab has just recorded the feature, changed its version or deleted it.
pub fn take_offer(offer: Offer) -> Bool {
  change(@open_id, it => offer.save_in(edit it)) else false
}

pub fn add_component(edits: Edits) -> Problem? {
  try change(@open_id, it => it.draft.setup.add(edits))
}

pub fn revise_component(id: Int, edits: Edits) -> Problem? {
  try change(@open_id, it => it.revise(id, edits))
}

// Returns false if it's a component that's back in the build.
pub fn delete_added(game_id: Int, deleted: AddedFeature) -> Bool {
  change(game_id, it => it.delete(deleted)) != false
}

// Returns false if the answer is refused.
pub fn answer(question: Question, is_yes: Bool) -> Bool {
  change(@open_id, it => it.draft.answer(question, is_yes)) else false
}

pub fn answer_the_rest() { _ = change(@open_id, it => it.draft.answer_the_rest()) }

pub fn set_version(version: Str) { _ = change(@open_id, it => it.draft.version = version) }

// Returns false if something blocks it.
pub fn finish() -> Bool {
  today = locale.local_date(Clock.now()) else panic("the clock is outside the calendar")
  change(@open_id, it => it.finish(today)) else false
}

pub fn withdraw(game_id: Int, shown: Release) { _ = change(game_id, it => it.withdraw(shown)) }
