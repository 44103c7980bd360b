// Which components are in a build, and for whom each of their features is switched on.
import json { Json }
import ./added { Added, Edits, Problem, Sound }
import ./audience { Audience }
import ./catalog { CatalogComponent, CatalogFeature, Category }
import ./component { AddedFeature, Component, Feature }
import ./practice { Practice }

pub type Status = absent | off | on

// What the studio has found out about a feature that the catalog has no record of.
// One that lists nothing has to say so, so that lost lines can't pass for harmless.
pub data Record { source: Text, practices: List<Practice>, collects_nothing: Bool = false }
  where source.size > 0 and practices.is_empty() == collects_nothing

// What a record is about. For an added component, that's one feature in one version.
pub type RecordKey = catalog(CatalogFeature) | added(Versioned)

pub data Versioned { feature: AddedFeature, version: Text }

pub RecordKey is Json { tag = :untagged }

pub fn RecordKey.feature(self) -> Feature {
  match self {
    :catalog(listed) => :catalog(listed)
    :added(own) => :added(own.feature)
  }
}

pub fn RecordKey.version(self) -> Text? {
  :added(own) = self else return none
  own.version
}

// A component that's removed keeps its settings, so adding it again brings them back.
pub type Setup {
  pub readonly statuses: Map<Component, Status> = Map(),
  pub readonly audiences: Map<Feature, List<Audience>> = Map(),
  // In the order in which they were last saved.
  pub readonly records: Map<RecordKey, Record> = Map(),
  pub readonly added: Map<Int, Sound> = Map(),
  next_id: Int = 1,
}
  // No id is used again, and nothing is kept for one that isn't in use.
  claim every id, _ in @added { id < @next_id }
  claim every component, _ in @statuses { exists(component.core(), @added) }
  claim every feature, _ in @audiences { exists(feature, @added) }
  claim every key, _ in @records { exists(key.feature(), @added) }

pub Setup is Json {
  version = 2
  records as "statements"  // Stored games and backups have this name.

  fn upgrade(take old: SetupV1) -> Setup {
    Setup {
      statuses: Map.of_pairs(old.statuses.map((key, it) => (Component.catalog(key), it))),
      audiences: Map.of_pairs(old.audiences.map((key, it) => (Feature.catalog(key), it))),
      records: Map.of_pairs(old.records.map((key, it) => (RecordKey.catalog(key), it))),
    }
  }
}

// A setup as it was saved before components could be added.
data SetupV1 {
  statuses: Map<CatalogComponent, Status> = Map(),
  audiences: Map<CatalogFeature, List<Audience>> = Map(),
  records: Map<CatalogFeature, Record> = Map(),
}

pub SetupV1 is Json { records as "statements" }

pub fn Setup.new() -> Setup { Setup {} }

fn exists(feature: Feature, added: Map<Int, Sound>) -> Bool {
  :added(own) = feature else return true
  found = added.get(own.component) else return false
  option = own.option else return true
  found.options.has(option)
}

// It's in the catalog, or was added to this game and hasn't been deleted.
pub fn Setup.has(self, feature: Feature) -> Bool { exists(feature, @added) }

// All that this game can list.
pub fn Setup.components(self) -> List<Component> {
  claim every component: Component { result.has(component) == @has(component.core()) }

  CatalogComponent.all.map(it => Component.catalog(it))
    + @added.keys().map(it => Component.added(it))
}

// A core comes before its options.
pub fn Setup.features(self) -> List<Feature> {
  claim every feature: Feature { result.has(feature) == @has(feature) }

  CatalogFeature.all.map(it => Feature.catalog(it))
    + @added.keys().flat_map(id => added_features(id, @added[id]))
}

fn added_features(component: Int, added: Added) -> List<Feature> {
  claim every feature: Feature {
    result.has(feature)
      == (feature is :added(own)
        and own.component == component
        and if own.option is some(option) { added.options.has(option) })
  }

  [Component.added(component).core()]
    + added.options.keys().map(option => Feature.added(AddedFeature { component, option }))
}

pub fn Setup.category(self, component: Component) -> Category {
  match component {
    :catalog(listed) => listed.category
    :added(id) => @added[id].category
  }
}

// The catalog's components have none.
pub fn Setup.version(self, component: Component) -> Text? {
  :added(id) = component else return none
  @added.get(id)?.version
}

// What a record has to be about, to count for this feature now. A deleted feature has none.
pub fn Setup.record_key(self, feature: Feature) -> RecordKey? {
  claim (result is none) == not @has(feature)
  claim if result is some(key) { key.feature() == feature }
  claim if result is some(:added(own)) { @version(feature.component()) == own.version }

  if not @has(feature) { return none }
  match feature {
    :catalog(listed) => RecordKey.catalog(listed)
    :added(own) =>
      RecordKey.added(Versioned { feature: own, version: @added[own.component].version })
  }
}

// The studio's record of a feature, under the version that it has now.
pub fn Setup.studio_record(self, feature: Feature) -> Record? {
  // A record counts for just the component, option and version that it was made for.
  claim every record: Record {
    (result == record)
      == any key, saved in @records { saved == record and is_made_for(key, feature, self) }
  }

  @records.get(try @record_key(feature))
}

spec fn is_made_for(key: RecordKey, feature: Feature, setup: Setup) -> Bool {
  match key {
    :catalog(listed) => feature == :catalog(listed)
    :added(own) => feature == :added(own.feature)
      and setup.added.get(own.feature.component)?.version == own.version
  }
}

pub data Precedent { version: Text, practices: List<Practice> }

// The lines of an added feature's most recently saved record, whichever version that's for.
pub fn Setup.precedent(self, feature: Feature) -> Precedent? {
  key = try @records.keys().last_where(it => it.feature() == feature)
  :added(own) = key else return none
  Precedent { version: own.version, practices: @records[key].practices }
}

pub fn Setup.status(self, component: Component) -> Status {
  claim if @statuses.get(component) is some(given) { result == given } else { result == :absent }

  @statuses.get(component) else :absent
}

pub fn Setup.listed(self) -> List<Component> {
  claim every component: Component { result.has(component) == (@status(component) != :absent) }

  @components().filter(it => @status(it) != :absent)
}

// Until it's set, a core is switched on for everyone, and an option for nobody.
pub fn Setup.is_set(self, feature: Feature, audience: Audience) -> Bool {
  claim if @audiences.get(feature) is some(ticked) { result == ticked.has(audience) }
  claim if not @audiences.has(feature) {
    result == any owner: Component { owner.core() == feature }
  }

  chosen = @audiences.get(feature) else return feature.is_core()
  chosen.has(audience)
}

// An option only runs where its component's core does.
pub fn Setup.runs(self, feature: Feature, audience: Audience) -> Bool {
  // Only three switches can stop a feature: its component's, its core's and its own.
  claim every owner: Component {
    is_stopped = @statuses.get(owner) != Status.on
      or not @is_set(owner.core(), audience)
      or not @is_set(feature, audience)
    if feature.component() == owner { result == not is_stopped }
  }

  // A component that was enabled and left alone can't escape the checks, for any player.
  claim every owner: Component {
    is_untouched = @statuses.get(owner) == Status.on and not @audiences.has(owner.core())
    if is_untouched and feature == owner.core() { result }
  }

  component = feature.component()
  @status(component) == :on and @is_set(component.core(), audience) and @is_set(feature, audience)
}

pub fn Setup.reach(self, feature: Feature) -> List<Audience> {
  claim every audience: Audience { result.has(audience) == @runs(feature, audience) }

  Audience.all.filter(audience => @runs(feature, audience))
}

pub fn Setup.is_known(self, feature: Feature) -> Bool {
  // A feature with no practices is unknown, unless a record says that it collects nothing.
  claim result == (not @practices(feature).is_empty() or @collects_nothing(feature))

  feature.catalog_record() is not none or @studio_record(feature) is not none
}

pub fn Setup.collects_nothing(self, feature: Feature) -> Bool {
  // It takes the studio's word for it, and even that can't silence the catalog.
  claim if result {
    @studio_record(feature) is some(own) and own.collects_nothing
  }

  claim if result { @practices(feature).is_empty() }

  feature.catalog_record() is none and @studio_record(feature)?.collects_nothing == true
}

pub fn Setup.practices(self, feature: Feature) -> List<Practice> {
  // The studio's record can fill a gap in the catalog, but can never overrule it.
  claim if feature.catalog_record() is some(recorded) { result == recorded }
  claim if feature.catalog_record() is none {
    if @studio_record(feature) is some(own) { result == own.practices } else { result.is_empty() }
  }

  feature.catalog_record() else @studio_record(feature)?.practices else []
}

// What really happens in this build. The other rules are all claimed against this.
pub spec fn Setup.does(self, feature: Feature, practice: Practice, audience: Audience) -> Bool {
  @runs(feature, audience) and @practices(feature).has(practice)
}

// An unknown component counts even while it's off, since nobody knows what its switch does either.
// An unknown option counts while it runs for anyone.
pub fn Setup.unknowns(self) -> List<Feature> {
  claim every component: Component {
    result.has(component.core())
      == (@status(component) != :absent and not @is_known(component.core()))
  }

  claim every feature: Feature, audience: Audience {
    if @runs(feature, audience) and not @is_known(feature) { result.has(feature) }
  }

  claim every option in result {
    option == option.component().core()
      or (not @is_known(option) and any audience: Audience { @runs(option, audience) })
  }

  @features().filter(feature => not @is_known(feature) and @may_run(feature))
}

// It's unknown, and either it or its component blocks finishing for being so. A feature that has
// been deleted isn't unknown, but gone.
pub fn Setup.is_in_doubt(self, feature: Feature) -> Bool {
  spec is_blocking = @unknowns().has(feature) or @unknowns().has(feature.component().core())
  claim result == (@has(feature) and not @is_known(feature) and is_blocking)

  if not @has(feature) or @is_known(feature) { return false }
  core = feature.component().core()
  @may_run(feature) or (not @is_known(core) and @may_run(core))
}

fn Setup.may_run(self, feature: Feature) -> Bool {
  if feature.is_core() { return @status(feature.component()) != :absent }
  Audience.all.any(audience => @runs(feature, audience))
}

// An Undo can come after its component was deleted, and then does nothing.
pub fn Setup.set_status(edit self, component: Component, status: Status) {
  claim if @has(component.core()) {
    @status(component) == status
  } else {
    identical(self, old self)
  }

  claim leaves_others_alone(old self, self, component)

  // No other component is listed or dropped, and this one keeps its settings and its records.
  claim every other: Component {
    other == component or @status(other) == (old self).status(other)
  }

  claim identical(self, Setup { ..old self, statuses: @statuses })

  if @has(component.core()) { @statuses[component] = status }
}

// Switches a feature on or off for some audiences, and leaves it as it was for the rest.
pub fn Setup.switch(edit self, feature: Feature, audiences: [Audience], is_on: Bool) {
  claim every audience: Audience {
    @is_set(feature, audience)
      == if audiences.has(audience) and @has(feature) {
        is_on
      } else {
        (old self).is_set(feature, audience)
      }
  }

  claim leaves_others_alone(old self, self, feature.component())

  // Every other switch stays as it was, even in the same component.
  claim identical(self, Setup { ..old self, audiences: @audiences })
  claim every other: Feature, audience: Audience {
    other == feature or @is_set(other, audience) == (old self).is_set(other, audience)
  }

  // So only a core's switch can start or stop another feature, and only one of its own options.
  claim every other: Feature, audience: Audience {
    if feature != other and feature != other.component().core() {
      @runs(other, audience) == (old self).runs(other, audience)
    }
  }

  if not @has(feature) { return }
  chosen = Audience.all.filter(it => if audiences.has(it) { is_on } else { @is_set(feature, it) })
  @audiences[feature] = chosen
}

pub fn Setup.set_record(edit self, feature: Feature, record: Record?) {
  require @has(feature)
  claim @studio_record(feature) == record
  claim differs_only_in_records(old self, self)
  claim every other: Feature {
    other == feature or @studio_record(other) == (old self).studio_record(other)
  }

  // Its other versions keep their records too.
  claim every other: RecordKey {
    other == @record_key(feature) or @records.get(other) == (old @records).get(other)
  }

  claim leaves_others_alone(old self, self, feature.component())

  // Forgetting a record makes the feature unknown again, and not harmless.
  claim if feature.catalog_record() is none { @is_known(feature) == (record is not none) }

  key = @record_key(feature) else panic("a feature that exists has a key")
  @records.retain((other, _) => other != key)
  if record is some(given) { @records[key] = given }
}

// A form stays open while other tabs save, so it says which version and which record it has shown.
// Returns false if those are no longer the ones that are saved.
pub fn Setup.replace_record(edit self, key: RecordKey, shown: Record?, record: Record?) -> Bool {
  spec feature = key.feature()
  claim result
    == ((old self).record_key(feature) == key and (old self).studio_record(feature) == shown)
  claim if result { @studio_record(feature) == record } else { identical(self, old self) }
  claim differs_only_in_records(old self, self)
  claim leaves_others_alone(old self, self, feature.component())
  claim every other: Feature {
    other == feature or @studio_record(other) == (old self).studio_record(other)
  }

  // No other version gains a record, and none is lost but the one that was shown.
  claim every other: RecordKey {
    other == key or @records.get(other) == (old @records).get(other)
  }

  claim every other, before in old @records {
    (other == key and shown == before) or @records.get(other) == before
  }

  if @record_key(key.feature()) != key or @records.get(key) != shown { return false }
  @set_record(key.feature(), record)
  true
}

// The names that an added component can't have: the catalog's, and its game's other components'.
fn Setup.names_besides(self, id: Int) -> List<Text> {
  claim every name: Text {
    result.has(name)
      == ((any listed: CatalogComponent { listed.label == name })
        or any other, own in @added { other != id and own.name == name })
  }

  CatalogComponent.all.map(it => "{it.label}")
    + @added.filter_map((other, own) => if other != id { some(own.name) } else { none })
}

// Adds a component that isn't in the catalog, or returns why it's refused.
pub fn Setup.add_component(edit self, edits: Edits) -> Problem? {
  spec before = old self
  spec new = Component.added(before.next_id)
  claim (result is none)
    == Added {}.edited(edits).is_acceptable(before.names_besides(before.next_id))
  claim if result is none {
    @added.get(before.next_id) == Added {}.edited(edits)
  } else {
    identical(self, before)
  }

  // It starts unknown, on for everyone, with its options off.
  claim every feature: Feature, audience: Audience {
    if result is none and feature.component() == new {
      not before.has(feature)
        and not @is_known(feature)
        and @runs(feature, audience) == feature.is_core()
    }
  }

  claim leaves_others_alone(before, self, new)
  claim keeps_others_listed(before, self, before.next_id)
  claim identical(@audiences, before.audiences) and identical(@records, before.records)

  added = Added {}.edited(edits)
  if added.problem(@names_besides(@next_id)) is some(problem) { return problem }
  @added[@next_id] = added
  @statuses[:added(@next_id)] = :on
  @next_id += 1
  none
}

// Changes an added component's name, version, category or options, or returns why that's refused.
pub fn Setup.revise_component(edit self, id: Int, edits: Edits) -> Problem? {
  spec before = old self
  claim if before.added.get(id) is some(saved) {
    (result is none) == saved.edited(edits).is_acceptable(before.names_besides(id))
      and if result is none {
        @added.get(id) == saved.edited(edits)
      } else {
        identical(self, before)
      }
  } else {
    identical(self, before)
  }

  // Every switch stays as it was, and so does every record of every version.
  claim identical(self, Setup { ..before, added: @added })
  claim keeps_others_listed(before, self, id)
  claim leaves_others_alone(before, self, :added(id))

  // A rename changes nothing that's collected, so it's no change between releases.
  claim every feature: Feature {
    if edits.version is none { @studio_record(feature) == before.studio_record(feature) }
  }

  // A new option is unknown, and off for everyone.
  claim every feature: Feature, audience: Audience {
    if @has(feature) and not before.has(feature) {
      not @is_known(feature) and not @is_set(feature, audience)
    }
  }

  revised = (try @added.get(id)).edited(edits)
  if revised.problem(@names_besides(id)) is some(problem) { return problem }
  @added[id] = revised
  none
}

// What a release keeps. Otherwise each would repeat the records of all the versions before it, and
// a component that's updated often would fill the browser's storage.
pub fn Setup.without_other_versions(self) -> Setup {
  claim differs_only_in_records(self, result)
  claim every feature: Feature { result.studio_record(feature) == @studio_record(feature) }
  claim every key, _ in result.records { @record_key(key.feature()) == key }

  Setup { ..self, records: @records.filter((key, _) => @record_key(key.feature()) == key) }
}

// An option goes by itself, and a core takes its component's options with it.
pub fn goes_with(feature: Feature, deleted: AddedFeature) -> Bool {
  claim result == (feature == :added(deleted) or feature.component().core() == :added(deleted))

  :added(own) = feature else return false
  own.component == deleted.component and (deleted.option is none or own.option == deleted.option)
}

// Deletes an option for good, or for a core its whole component. Returns false if that component
// is in the build, as when another tab has just added it again.
pub fn Setup.delete_added(edit self, deleted: AddedFeature) -> Bool {
  spec before = old self
  claim result
    == (deleted.option is not none or before.status(:added(deleted.component)) == :absent)
  claim result or identical(self, before)
  claim every feature: Feature {
    if result {
      @has(feature) == (before.has(feature) and not goes_with(feature, deleted))
    }
  }

  // Nothing else stops running or loses a record, under any version.
  claim every feature: Feature, audience: Audience {
    goes_with(feature, deleted)
      or (@runs(feature, audience) == before.runs(feature, audience)
        and @studio_record(feature) == before.studio_record(feature))
  }

  claim every key: RecordKey {
    goes_with(key.feature(), deleted) or @records.get(key) == before.records.get(key)
  }

  claim leaves_others_alone(before, self, :added(deleted.component))
  claim keeps_others_listed(before, self, deleted.component)
  claim deleted.option is none
    or @status(:added(deleted.component)) == before.status(:added(deleted.component))

  // Its id stays used up.
  claim @next_id == before.next_id
  claim every id, added in @added { added.next_option == before.added.get(id)?.next_option }

  if deleted.option is none and @status(:added(deleted.component)) != :absent { return false }
  @statuses.retain((component, _) => not goes_with(component.core(), deleted))
  @audiences.retain((feature, _) => not goes_with(feature, deleted))
  @records.retain((key, _) => not goes_with(key.feature(), deleted))
  match deleted.option {
    none => @added.retain((id, _) => id != deleted.component)
    some(option) => if @added.get(deleted.component) is some(added) {
      options = added.options.filter((id, _) => id != option)
      @added[deleted.component] = Added { ..added, options }
    }
  }

  true
}

// Every component but `changed` does just what it did before.
pub spec fn leaves_others_alone(before: Setup, after: Setup, changed: Component) -> Bool {
  every feature: Feature, practice: Practice, audience: Audience {
    if feature.component() != changed {
      after.does(feature, practice, audience) == before.does(feature, practice, audience)
    }
  }
}

// Every component but the added one of that id has the same status, name, version and options.
pub spec fn keeps_others_listed(before: Setup, after: Setup, id: Int) -> Bool {
  statuses = every other: Component {
    other == :added(id) or after.status(other) == before.status(other)
  }

  statuses and every other: Int {
    other == id or identical(after.added.get(other), before.added.get(other))
  }
}

pub spec fn differs_only_in_records(before: Setup, after: Setup) -> Bool {
  identical(after, Setup { ..before, records: after.records })
}
