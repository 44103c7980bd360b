// The studio's games, and what's derived from the open one. Every change to a game goes through a
// function here.
import locale
import storage
import ./rules/added { Edits, Problem }
import ./rules/audience { Audience }
import ./rules/component { AddedFeature, Component, Feature }
import ./rules/country { with_wrong_country }
import ./rules/flows { derive }
import ./rules/game { Game }
import ./rules/labels { labels_for }
import ./rules/names { Names }
import ./rules/offers { Offer }
import ./rules/questions { Question }
import ./rules/release { Release }
import ./rules/setup { Record, RecordKey, Status }
import ./saving/store

// Each tab has its own game open.
live chosen_id = storage.slot("open-game", 0, area: :session)

pub live games = store.saved.games

pub live open_id = if @games.has(@chosen_id.value) {
  @chosen_id.value
} else {
  @games.keys().first() else 0
}

pub live current = @games.get(@open_id) else Game("")

// What the games menu and the offers call each game, in order. Everything else has its own name.
live game_names = @games.map((_, it) => it.name)
pub live labels = labels_for(@game_names)
pub live open_label: Text? = @games.keys().find(@open_id).map(at => @labels[at])

pub live setup = @current.draft.setup
pub live names = Names(@setup)
pub live data_flows = derive(@setup)
pub live unknowns = @setup.unknowns()
pub live wrong_country_flows = with_wrong_country(@data_flows)

pub live wrong_country_features =
  @setup.features().filter(feature => @wrong_country_flows.any(it => it.feature == feature))

pub live findings = @current.findings()
pub live unanswered = @findings.count(it => it.verdict == :unanswered)

// Returns none if the game has gone, as when another tab has just deleted it.
fn change<R: Owned>(id: Int, make_change: pure fn(edit Game) -> R) -> R? {
  store.change(saved => saved.change(id, make_change))
}

pub fn open_game(id: Int) { @chosen_id.set(id) }

pub fn add_game(added: Game) { open_game(store.change(saved => saved.add(added))) }

pub fn rename_game(id: Int, name: Str) { _ = change(id, it => it.name = name) }

pub fn delete_game(id: Int) { store.change(saved => saved.delete(id)) }

// A function takes a game if it can be called after a wait, when another game may be open.
pub fn set_status(game_id: Int, component: Component, status: Status) {
  _ = change(game_id, it => it.draft.setup.set_status(component, status))
}

pub fn switch(game_id: Int, feature: Feature, audiences: [Audience], is_on: Bool) {
  _ = change(game_id, it => it.draft.setup.switch(feature, audiences, is_on))
}

// Returns false if the version or the record is no longer the one that was shown.
pub fn replace_record(game_id: Int, key: RecordKey, shown: Record?, record: Record?) -> Bool {
  change(game_id, it => it.draft.setup.replace_record(key, shown, record)) else false
}

// Returns false if another tab has just recorded the feature, changed its version or deleted it.
pub fn take_offer(offer: Offer) -> Bool {
  change(@open_id, it => offer.save_in(edit it)) else false
}

pub fn add_component(edits: Edits) -> Problem? {
  try change(@open_id, it => it.draft.setup.add_component(edits))
}

pub fn revise_component(id: Int, edits: Edits) -> Problem? {
  try change(@open_id, it => it.revise_component(id, edits))
}

// Returns false if it's a component that's back in the build.
pub fn delete_added(game_id: Int, deleted: AddedFeature) -> Bool {
  change(game_id, it => it.delete_added(deleted)) != false
}

// Returns false if the answer is refused.
pub fn answer(question: Question, is_yes: Bool) -> Bool {
  change(@open_id, it => it.draft.answer(question, is_yes)) else false
}

pub fn answer_the_rest() { _ = change(@open_id, it => it.draft.answer_the_rest()) }

pub fn set_version(version: Str) { _ = change(@open_id, it => it.draft.version = version) }

// Returns false if something blocks it.
pub fn finish() -> Bool {
  today = locale.local_date(Clock.now()) else panic("the clock is outside the calendar")
  change(@open_id, it => it.finish(today)) else false
}

pub fn withdraw(game_id: Int, shown: Release) { _ = change(game_id, it => it.withdraw(shown)) }
