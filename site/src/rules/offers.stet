// Finds the records that the studio's other games have of a feature that's unknown in one of them.
import ./added { Added }
import ./component { AddedFeature, Feature }
import ./game { Game, differs_only_in_setup }
import ./practice { Practice }
import ./setup { Record, RecordKey, Setup, Versioned, differs_only_in_records }
import ./typed { as_read, name_key }

// `giver` is the game that has the record, by its place in the games menu. `key` is what the
// record would be about in the game that it's offered to.
pub type Offer { pub readonly giver: Int, pub readonly key: RecordKey, pub readonly record: Record }

// Two games' keys are about one feature of the catalog's, or added features of one name and
// version.
spec fn is_same_subject(ours: RecordKey, setup: Setup, theirs: RecordKey, other: Setup) -> Bool {
  (:added(a), :added(b)) = (ours, theirs) else return ours == theirs
  a.version == b.version and are_namesakes(a.feature, setup, b.feature, other)
}

// Their components have the same name, and they're both cores, or options of the same name.
spec fn are_namesakes(
  ours: AddedFeature,
  setup: Setup,
  theirs: AddedFeature,
  other: Setup,
) -> Bool {
  here = setup.added.get(ours.component) else return false
  there = other.added.get(theirs.component) else return false
  name_key(here.name) == name_key(there.name) and match (ours.option, theirs.option) {
    (none, none) => true
    (some(x), some(y)) => here.options.get(x) is some(our_name)
      and there.options.get(y) is some(their_name)
      and name_key(our_name) == name_key(their_name)
    else => false
  }
}

spec fn has_record(other: Setup, record: Record, key: RecordKey, setup: Setup) -> Bool {
  any theirs, saved in other.records {
    saved == record and is_same_subject(key, setup, theirs, other)
  }
}

// `games` are in the order of the games menu.
pub fn offers_for(feature: Feature, game_id: Int, games: Map<Int, Game>) -> List<Offer> {
  spec ids = games.keys()

  // An offer is for an unknown feature as it is now, and has a record that another game's draft
  // has.
  claim every offer in result {
    games.get(game_id) is some(game)
      and not game.draft.setup.is_known(feature)
      and game.draft.setup.record_key(feature) == offer.key
      and 0 <= offer.giver < ids.size
      and ids[offer.giver] != game_id
      and has_record(games[ids[offer.giver]].draft.setup, offer.record, offer.key, game.draft.setup)
  }

  // What's been found out about one game's own code is never passed off as another's.
  claim if feature.component() == :catalog(:own_code) { result.is_empty() }

  // Every other such record is offered, under the first game that has it, and only once.
  claim if games.get(game_id) is some(game)
      and game.draft.setup.record_key(feature) is some(wanted) {
    game.draft.setup.is_known(feature)
      or feature.component() == :catalog(:own_code)
      or every at, id in ids {
        every record: Record {
          if id != game_id and has_record(games[id].draft.setup, record, wanted, game.draft.setup) {
            any offer in result { offer.giver <= at and is_same_record(offer.record, record) }
          }
        }
      }
  }

  claim is_in_order(result) and has_each_record_once(result)

  setup = games.get(game_id)?.draft.setup else return []
  key = setup.record_key(feature) else return []

  // Every game lists its own code under one name, but no two games have the same code.
  if setup.is_known(feature) or feature.component() == :catalog(:own_code) { return [] }

  all = all_offers(key, game_id, games)
  prove every at, id in ids {
    every record: Record {
      if id != game_id and has_record(games[id].draft.setup, record, key, setup) {
        all.has(Offer { giver: at, key, record })
      }
    }
  }

  each_record_once(all)
}

fn all_offers(key: RecordKey, game_id: Int, games: Map<Int, Game>) -> List<Offer> {
  require games.has(game_id) and games[game_id].draft.setup.has(key.feature())
  spec ids = games.keys()
  claim every offer: Offer {
    result.has(offer) == (0 <= offer.giver < ids.size and is_on_hand(offer, key, game_id, games))
  }

  claim is_in_order(result)

  var offers = List<Offer>()
  for giver, id in games.keys() {
    invariant every offer: Offer {
      offers.has(offer) == (0 <= offer.giver < giver and is_on_hand(offer, key, game_id, games))
    }

    if id == game_id { continue }
    records = records_of(key, games[game_id].draft.setup, games[id].draft.setup)
    offers += records.map(record => Offer { giver, key, record })
  }

  offers
}

spec fn is_on_hand(offer: Offer, key: RecordKey, game_id: Int, games: Map<Int, Game>) -> Bool {
  id = games.keys().get(offer.giver) else return false
  offer.key == key
    and id != game_id
    and games.get(game_id) is some(game)
    and has_record(games[id].draft.setup, offer.record, key, game.draft.setup)
}

spec fn is_in_order(offers: [Offer]) -> Bool {
  every later in 0..offers.size {
    every earlier in 0..later { offers[earlier].giver <= offers[later].giver }
  }
}

spec fn has_each_record_once(offers: [Offer]) -> Bool {
  every later in 0..offers.size {
    every earlier in 0..later {
      not is_same_record(offers[earlier].record, offers[later].record)
    }
  }
}

fn each_record_once(offers: [Offer]) -> List<Offer> {
  proved require is_in_order(offers)
  claim is_in_order(result) and has_each_record_once(result)
  claim every kept in result { offers.has(kept) }
  claim every offer in offers {
    any kept in result {
      kept.giver <= offer.giver and is_same_record(kept.record, offer.record)
    }
  }

  var firsts = List<Offer>()
  for offer in offers {
    if not firsts.any(it => is_same_record(it.record, offer.record)) { firsts.push(offer) }
  }

  firsts
}

// Returns false if the game has a record by now, or the feature has gone or has another version.
pub fn Offer.save_in(self, edit game: Game) -> Bool {
  spec before = old game
  spec feature = @key.feature()
  claim result
    == (before.draft.setup.record_key(feature) == @key
      and before.draft.setup.studio_record(feature) is none)
  claim if result {
    game.draft.setup.studio_record(feature) == @record
  } else {
    identical(game, before)
  }

  // No record that the game has is replaced, under any version, and it gains no other.
  claim every key, record in before.draft.setup.records {
    game.draft.setup.records.get(key) == record
  }

  claim every key, _ in game.draft.setup.records {
    key == @key or before.draft.setup.records.has(key)
  }

  // Nor does any name, grid, answer or release change.
  claim differs_only_in_records(before.draft.setup, game.draft.setup)
  claim differs_only_in_setup(before, game)

  game.draft.setup.replace_record(@key, none, copy @record)
}

// What `other` has recorded about the subject of `setup`'s key, whichever version `other` is on
// now.
fn records_of(key: RecordKey, setup: Setup, other: Setup) -> List<Record> {
  require setup.has(key.feature())
  claim every record: Record { result.has(record) == has_record(other, record, key, setup) }

  theirs: List<RecordKey> = match key {
    :catalog(_) => [key]
    :added(own) => namesakes(own.feature, setup, other)
      .map(feature => RecordKey.added(Versioned { feature, version: own.version }))
  }

  theirs.filter_map(it => other.records.get(it))
}

// There's at most one, unless a backup was edited by hand.
fn namesakes(feature: AddedFeature, setup: Setup, other: Setup) -> List<AddedFeature> {
  require setup.has(:added(feature))
  claim every theirs: AddedFeature {
    result.has(theirs) == are_namesakes(feature, setup, theirs, other)
  }

  ours = setup.added[feature.component]
  key = name_key(ours.name)
  components = other.added.keys().filter(id => name_key(other.added[id].name) == key)
  option = feature.option else return components.map(component => AddedFeature { component })

  option_key = name_key(ours.options[option])
  found = components.flat_map(id => options_named(option_key, id, other.added[id]))
  prove every theirs in found {
    components.has(theirs.component)
      and options_named(option_key, theirs.component, other.added[theirs.component]).has(theirs)
  }

  prove every theirs: AddedFeature {
    if are_namesakes(feature, setup, theirs, other) {
      components.has(theirs.component)
        and options_named(option_key, theirs.component, other.added[theirs.component]).has(theirs)
    }
  }

  found
}

fn options_named(key: Str, component: Int, added: Added) -> List<AddedFeature> {
  claim every feature: AddedFeature {
    result.has(feature)
      == (feature.component == component
        and feature.option is some(id)
        and added.options.get(id) is some(name)
        and name_key(name) == key)
  }

  added.options.keys()
    .filter(id => name_key(added.options[id]) == key)
    .map(id => AddedFeature { component, option: id })
}

// Their lines have to be spelled alike, and not just read alike as in same_line.stet, since a game
// that takes an offer gets its very spelling.
fn is_same_record(a: Record, b: Record) -> Bool {
  // No offer is hidden behind one that would declare anything more or less.
  claim result
    == (as_read(a.source) == as_read(b.source)
      and every line: Practice { a.practices.has(line) == b.practices.has(line) })

  a.practices.all(it => b.practices.has(it))
    and b.practices.all(it => a.practices.has(it))
    and (a.source == b.source or as_read(a.source) == as_read(b.source))
}
