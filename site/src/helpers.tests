import json
import test_tabs { BrowserTab, css, open_blank_tab, open_tab }
import time
import unicode
import ./rules/added { Edits }
import ./rules/audience { Age, Audience }
import ./rules/component { AddedFeature, Component, Feature }
import ./rules/game { Game }
import ./rules/practice { Partner, Practice }
import ./rules/setup { Statement }

// Opens the sample's declaration with nothing left to settle. Nearby offers are for adults only.
pub fn settled_sample() -> BrowserTab {
  tab = open_tab("/components")
  tab.click("Remove Sương Mù Replay")
  tab.visit("/")
  tab.click("Answer Yes: Is email address collected?")
  tab.click("Answer Yes: Is player ID collected?")
  tab.click("Answer Yes: Is precise location collected?")
  tab.click("Answer Yes: Is precise location shared?")
  tab.click("Turn off for these players")
  tab.click("Review and finish")
  tab
}

pub fn add_game(tab: BrowserTab, name: Str) {
  tab.click("Games")
  tab.click("New game…")
  tab.type("Name of the game", name)
  tab.click("Save")
}

// The tab has to be on the Components screen.
pub fn add_component(tab: BrowserTab, label: Str) {
  for step in ["Add components", "Add {label}", "Done"] { tab.click(step) }
}

pub fn start_record(tab: BrowserTab, component: Str, feature: Str) {
  add_component(tab, component)
  tab.click("Options of {component}")
  tab.click("Record behavior of {feature}")
  tab.type("How you know", "Code review")
}

pub fn fill_first_line(tab: BrowserTab, kind: Str, purpose: Str, sharing: Str) {
  tab.type("Data on line 1", kind)
  tab.type("Purpose on line 1", purpose)
  tab.type("Sharing on line 1", sharing)
}

// Leaves the tab on the Declaration screen.
pub fn fill_the_blanks(tab: BrowserTab) {
  tab.visit("/questionnaire")
  tab.click("Fill the blanks from the components")
  tab.click("Next: the declaration")
}

// Fills in the form and saves it. The tab has to be on the Components screen.
pub fn add_unlisted(tab: BrowserTab, name: Str, version: Str, category: Str, options: [Text]) {
  for step in ["Add components", "Add one that isn't listed"] { tab.click(step) }
  tab.type("Name", name)
  tab.type("Version", version)
  tab.type("Category", category)
  for at, option in options {
    tab.click("Add an option")
    tab.type("Name of option {at + 1}", option)
  }

  tab.click("Save component")
}

// The component's card has to be open.
pub fn edit_added(tab: BrowserTab, name: Str, field: Str, text: Str) {
  tab.click("Update or edit {name}")
  tab.type(field, text)
  tab.click("Save component")
}

pub fn share_with_fog(tab: BrowserTab, line: Int, kind: Str, purpose: Str) {
  tab.type("Data on line {line}", kind)
  tab.type("Purpose on line {line}", purpose)
  tab.type("Sharing on line {line}", "Shared abroad")
  tab.type("Company on line {line}", "Fog Ltd")
}

pub const gio_ads_card = "/components?open=added-1"

// Phở Run has finished 1.0 with its own code and Gió Ads 4.1, whose option Retargeting is on.
pub fn pho_run() -> Game {
  var game = Game("Phở Run")
  gio_ads = Edits { name: "Gió Ads", version: "4.1", new_options: ["Retargeting"] }
  expect game.draft.setup.add(gio_ads) is none
  (core, option) = (Component.added(1).core(), AddedFeature { component: 1, option: 1 })
  game.draft.setup.set_status(:catalog(:own_code), :on)
  game.draft.setup.switch(core, Age.child.audiences(), false)
  game.draft.setup.switch(:added(option), [:vn_adult, :us_adult, :other_adult], true)

  fog = Partner { name: "Fog Ltd", is_abroad: true }
  records: List<(Feature, Text, Practice)> = [
    (
      :catalog(:own_code),
      "Code review",
      Practice { kind: :gameplay, purpose: :features, partner: none },
    ),
    (core, "Their guide", Practice { kind: :ad_activity, purpose: :advertising, partner: fog }),
    (:added(option), "Their guide", Practice { kind: :ad_id, purpose: :targeting, partner: fog }),
  ]

  for (feature, source, practice) in records {
    game.draft.setup.set_statement(feature, Statement { source, practices: [practice] })
  }

  game.draft.answer_the_rest()
  expect game.finish(time.Date.parse("2027-03-01") else panic("not a date"))
  game
}

// The same game, once it has finished 1.1 with Gió Ads 4.2, whose option adds precise location.
pub fn pho_run_updated() -> Game {
  var game = pho_run()
  (core, option) =
    (Component.added(1).core(), Feature.added(AddedFeature { component: 1, option: 1 }))
  (ads, targeting) = (game.draft.setup.practices(core), game.draft.setup.practices(option))
  expect game.revise(1, Edits { version: "4.2" }) is none
  game.draft.setup.set_statement(core, Statement { source: "Their notes", practices: ads })
  practices = targeting + [Practice { ..targeting[0], kind: :precise_location }]
  game.draft.setup.set_statement(option, Statement { source: "Their notes", practices })

  expect game.draft.answer(:collects(:precise_location), true)
  expect game.draft.answer(:shares(:precise_location), true)
  expect game.finish(copy game.releases[0].date)
  game
}

pub fn open_game(game: Game, address: Str) -> BrowserTab {
  open_with_games([json.encode(game)], address)
}

pub fn backup_of(tab: BrowserTab) -> Text {
  tab.click("Games")
  tab.click("Save a backup of this game")
  tab.downloads().last()?.text() else panic("nothing was downloaded")
}

pub fn shown_lines(tab: BrowserTab) -> List<Text> {
  tab.texts(css("tbody td")).chunks(4).map(it => it.join(" | "))
}

pub fn open_backup(tab: BrowserTab, text: Str) {
  tab.click("Games")
  tab.click("Open a backup…")
  tab.add_file("game.json", "application/json", text.bytes)
  tab.type(css("input[type=file]"), "game.json")
}

// Its release has Sen Ads and the unknown Sao La Playables on, with no flows and no answers.
pub const hollow_game = `{"name":"Hollow","draft":{"version":"1.1","setup":{},"answers":[]},`
  + `"releases":[{"game_name":"Hollow","version":"1.0","date":"2027-01-08",`
  + `"setup":{"statuses":[["sen","on"],["sao_la","on"]]},"flows":[],"answers":[]}]}`

pub fn open_with_saved(text: Str, address: Str) -> BrowserTab {
  tab = open_blank_tab()
  tab.store(:local, "studio", text)
  tab.visit(address)
  tab
}

// Each game is given as its backup would have it. Their ids count from 1.
pub fn open_with_games(games: [Text], address: Str) -> BrowserTab {
  entries = List.filled_by(games.size, at => "[{at + 1},{games[at]}]").join(",")
  open_with_saved("\{\"next_id\":{games.size + 1},\"games\":[{entries}]}", address)
}

pub table Space | text: Str {
  plain         | " "
  doubled       | "  "
  no_break      | "\u{a0}"
  wide          | "\u{3000}"
  tab           | "\t"
}

pub table Unseen | text: Str {
  zero_width     | "\u{200b}"
  soft_hyphen    | "\u{ad}"
  joiner         | "\u{2060}"
  left_to_right  | "\u{200e}"
  order_mark     | "\u{feff}"
}

// What a keyboard or a paste can do to some words, without changing how they read.
pub data Disguise {
  space: Space,
  is_padded: Bool,
  has_loose_accents: Bool,
  unseen: Map<u8, Unseen>,
}

pub fn Disguise.over(self, words: Str) -> Text {
  padded = if @is_padded { " {words} " } else { "{words}" }
  spelled = if @has_loose_accents { unicode.nfd(padded) } else { padded }
  var pieces = spelled.chars.list().map(it => if it == ' ' { "{@space.text}" } else { "{it}" })
  for at, mark in @unseen { pieces.insert(Int(at) % (pieces.size + 1), mark.text) }
  pieces.join("")
}

pub fn every_set_of_audiences() -> List<List<Audience>> {
  List.filled_by(4096, bits => Audience.all.filter(it => ((bits >> Int(it)) & 1) == 1))
}

// The words that a reader knows. Each age and place is paired with its part of an audience's name.
pub data Glossary {
  everyone: Text,
  all_ages: Text,
  everywhere: Text,
  outside: Text,
  ages: List<(Text, Text)>,
  places: List<(Text, Text)>,
}

// The players who would take a description to mean them. It shares no code with what writes one.
pub fn Glossary.players_in(self, description: Str) -> List<Audience> {
  if description == @everyone { return Audience.all }
  lowered = description.lower_ascii()
  phrases = lowered.split(';').list()
  Audience.all.filter(audience => phrases.any(phrase => {
    has_age = @ages.any(((age, word)) => audience.name.ends_with(age) and phrase.contains(word))
    has_place =
      @places.any(((place, word)) => audience.name.starts_with(place) and phrase.contains(word))
    (has_age or phrase.contains(@all_ages))
      and (has_place != phrase.contains(@outside) or phrase.contains(@everywhere))
  }))
}
