// The studio's games, which are saved in the browser. Every change goes through a function here.
import json { Json }
import locale
import storage
import ./rules/audience { Audience }
import ./rules/catalog { Component, Feature }
import ./rules/flows { derive }
import ./rules/game { Game }
import ./rules/questions { Question }
import ./rules/setup { Statement, Status }
import ./sample { sample_game }

type Saved { games: Map<Int, Game>, next_id: Int }
  claim every id, _ in @games { id < @next_id }

Saved is Json

live store = storage.slot("studio", first_visit(), shows_notice: false)

// Each tab has its own game open.
live chosen_id = storage.slot("open-game", 0, area: :session)

pub live is_unreadable = @store.is_unreadable
pub live has_save_failed = @store.has_failed
pub live games = @store.value.games

pub live open_id = if @games.has(@chosen_id.value) {
  @chosen_id.value
} else {
  @games.keys().first() else 0
}

pub live current = @games.get(@open_id) else Game("")
pub live build = @current.draft.setup
pub live data_flows = derive(@build)
pub live unknowns = @build.unknowns()
pub live findings = @current.draft.findings()
pub live unanswered = @findings.count(it => it.verdict == :unanswered)

fn first_visit() -> Saved {
  Saved { games: Map.of([sample_game()], it => (1, it)), next_id: 2 }
}

// Returns none if the game has gone, as when another tab has just deleted it.
fn change<R: Owned>(id: Int, make_change: pure fn(edit Game) -> R) -> R? {
  @store.change(saved => if edit saved.games.get(id) is some(found) {
    some(make_change(edit found))
  } else {
    none
  })
}

pub fn open_game(id: Int) { @chosen_id.set(id) }

pub fn add_game(added: Game) { open_game(@store.change(saved => saved.add(added))) }

// Returns the game's id. If its name is taken, it's numbered, so that the menu tells them apart.
fn Saved.add(edit self, take added: Game) -> Int {
  // A backup replaces nothing, and keeps its draft and its releases.
  claim every id, other in old @games { id != result and identical(@games.get(id), some(other)) }
  claim @games.get(result) is some(kept)
    and identical(kept.draft, old added.draft)
    and identical(kept.releases, old added.releases)

  wanted = copy added.name
  var number = 1
  while @games.any((_, other) => other.name == added.name) {
    number += 1
    added.name = "{wanted} ({number})"
  }

  @games[@next_id] = added
  @next_id += 1
  @next_id - 1
}

pub fn rename_game(id: Int, name: Str) { _ = change(id, it => it.name = name) }

pub fn delete_game(id: Int) {
  @store.change(saved => saved.games.retain((other, _) => other != id))
}

// A function takes a game if it can be called after a wait, when another game may be open.
pub fn set_status(game_id: Int, component: Component, status: Status) {
  _ = change(game_id, it => it.draft.setup.set_status(component, status))
}

pub fn switch(game_id: Int, feature: Feature, audiences: [Audience], is_on: Bool) {
  _ = change(game_id, it => it.draft.setup.switch(feature, audiences, is_on))
}

pub fn set_statement(feature: Feature, statement: Statement?) {
  _ = change(@open_id, it => it.draft.setup.set_statement(feature, statement))
}

// Returns false if the answer is refused.
pub fn answer(question: Question, is_yes: Bool) -> Bool {
  change(@open_id, it => it.draft.answer(question, is_yes)) else false
}

pub fn answer_the_rest() { _ = change(@open_id, it => it.draft.answer_the_rest()) }

pub fn set_version(version: Str) { _ = change(@open_id, it => it.draft.version = version) }

// Returns false if something blocks it.
pub fn finish() -> Bool {
  today = locale.local_date(Clock.now()) else panic("the clock is outside the calendar")
  change(@open_id, it => it.finish(today)) else false
}

pub fn withdraw(game_id: Int, version: Str) { _ = change(game_id, it => it.withdraw(version)) }
