// Finds the records that the studio's other games have of a feature that's unknown in one of them.
import ./component { AddedFeature, Feature }
import ./game { Game }
import ./setup { Setup, Statement, Topic, Versioned }
import ./typed { as_read, name_key }

// `giver` is the game that has the record, by its place in the games menu. `topic` is what the
// record would be about in the game that it's offered to.
pub type Offer {
  pub readonly giver: Int,
  pub readonly topic: Topic,
  pub readonly record: Statement,
}

// `games` are in the order of the games menu.
pub fn offers_for(feature: Feature, game_id: Int, games: Map<Int, Game>) -> List<Offer> {
  setup = games.get(game_id)?.draft.setup else return []
  topic = setup.topic(feature) else return []

  // Every game lists its own code under one name, but no two games have the same code.
  if setup.is_known(feature) or feature.component() == :catalog(:own_code) { return [] }

  var offers = List<Offer>()
  for giver, id in games.keys() {
    if id == game_id { continue }
    for record in records_of(topic, setup, games[id].draft.setup) {
      if not offers.any(it => are_alike(it.record, record)) {
        offers.push(Offer { giver, topic, record })
      }
    }
  }

  offers
}

// Returns false if the game has a record by now, or the feature has gone or has another version.
pub fn Offer.save_in(self, edit game: Game) -> Bool {
  game.draft.setup.replace_statement(@topic, none, copy @record)
}

// What `other` has recorded about a topic of `setup`'s, whichever version `other` is on now.
fn records_of(topic: Topic, setup: Setup, other: Setup) -> List<Statement> {
  theirs: List<Topic> = match topic {
    :catalog(_) => [topic]
    :added(own) => namesakes(own.feature, setup, other)
      .map(feature => Topic.added(Versioned { feature, version: own.version }))
  }

  theirs.filter_map(it => other.statements.get(it))
}

// There's at most one, unless a backup was edited by hand.
fn namesakes(feature: AddedFeature, setup: Setup, other: Setup) -> List<AddedFeature> {
  ours = setup.added[feature.component]
  key = name_key(ours.name)
  components = other.added.keys().filter(id => name_key(other.added[id].name) == key)
  option = feature.option else return components.map(component => AddedFeature { component })

  option_key = name_key(ours.options[option])
  components.flat_map(component => {
    options = other.added[component].options
    options.keys()
      .filter(id => name_key(options[id]) == option_key)
      .map(id => AddedFeature { component, option: id })
  })
}

fn are_alike(a: Statement, b: Statement) -> Bool {
  a.practices.all(it => b.practices.has(it))
    and b.practices.all(it => a.practices.has(it))
    and as_read(a.source) == as_read(b.source)
}
