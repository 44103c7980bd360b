// Which components are in a build, and for whom each of their features is switched on.
import json { Json }
import ./audience { Audience }
import ./catalog { Component, Feature }
import ./practice { Practice }

pub type Status = absent | off | on

// What the studio has found out about a feature that the catalog has no record of.
// One that lists nothing has to say so, so that lost lines can't pass for harmless.
pub data Statement { source: Text, practices: List<Practice>, collects_nothing: Bool = false }
  where source.size > 0 and practices.is_empty() == collects_nothing

// A component that's removed keeps its settings, so adding it again brings them back.
pub data Setup {
  statuses: Map<Component, Status> = Map(),
  audiences: Map<Feature, List<Audience>> = Map(),
  statements: Map<Feature, Statement> = Map(),
}

pub Setup is Json

pub fn Setup.status(self, component: Component) -> Status {
  claim if @statuses.get(component) is some(given) { result == given } else { result == :absent }

  @statuses.get(component) else :absent
}

pub fn Setup.listed(self) -> List<Component> { Component.all.filter(it => @status(it) != :absent) }

// Until it's set, a core is switched on for everyone, and an option for nobody.
pub fn Setup.is_set(self, feature: Feature, audience: Audience) -> Bool {
  claim if @audiences.get(feature) is some(ticked) { result == ticked.has(audience) }
  claim if not @audiences.has(feature) {
    result == any owner: Component { owner.core == feature }
  }

  chosen = @audiences.get(feature) else return feature.is_core()
  chosen.has(audience)
}

// An option only runs where its component's core does.
pub fn Setup.runs(self, feature: Feature, audience: Audience) -> Bool {
  // Only three switches can stop a feature: its component's, its core's and its own.
  claim every owner: Component {
    is_stopped = @statuses.get(owner) != Status.on
      or not @is_set(owner.core, audience)
      or not @is_set(feature, audience)
    if feature.component == owner { result == not is_stopped }
  }

  // A component that was enabled and left alone can't escape the checks, for any player.
  claim every owner: Component {
    is_untouched = @statuses.get(owner) == Status.on and not @audiences.has(owner.core)
    if is_untouched and feature == owner.core { result }
  }

  component = feature.component
  @status(component) == :on and @is_set(component.core, audience) and @is_set(feature, audience)
}

pub fn Setup.reach(self, feature: Feature) -> List<Audience> {
  claim every audience: Audience { result.has(audience) == @runs(feature, audience) }

  Audience.all.filter(audience => @runs(feature, audience))
}

pub fn Setup.is_known(self, feature: Feature) -> Bool {
  // A feature with no practices is unknown, unless a record says that it collects nothing.
  claim result == (not @practices(feature).is_empty() or @collects_nothing(feature))

  feature.record() is not none or @statements.has(feature)
}

pub fn Setup.collects_nothing(self, feature: Feature) -> Bool {
  // It takes the studio's word for it, and even that can't silence the catalog.
  claim if result {
    @statements.get(feature) is some(own) and own.collects_nothing
  }

  claim if result { @practices(feature).is_empty() }

  feature.record() is none and @statements.get(feature)?.collects_nothing == true
}

pub fn Setup.practices(self, feature: Feature) -> List<Practice> {
  // A statement can fill a gap in the catalog, but can never overrule it.
  claim if feature.record() is some(recorded) { result == recorded }
  claim if feature.record() is none {
    if @statements.get(feature) is some(own) { result == own.practices } else { result.is_empty() }
  }

  feature.record() else @statements.get(feature)?.practices else []
}

// What really happens in this build. The other rules are all claimed against this.
pub spec fn Setup.does(self, feature: Feature, practice: Practice, audience: Audience) -> Bool {
  @runs(feature, audience) and @practices(feature).has(practice)
}

// An unknown component counts even while it's off, since nobody knows what its switch does either.
// An unknown option counts while it runs for anyone.
pub fn Setup.unknowns(self) -> List<Feature> {
  claim every component: Component {
    result.has(component.core) == (@status(component) != :absent and not @is_known(component.core))
  }

  claim every feature: Feature, audience: Audience {
    if @runs(feature, audience) and not @is_known(feature) { result.has(feature) }
  }

  claim every option in result {
    option == option.component.core
      or (not @is_known(option) and any audience: Audience { @runs(option, audience) })
  }

  Feature.all.filter(feature => not @is_known(feature) and @may_run(feature))
}

fn Setup.may_run(self, feature: Feature) -> Bool {
  if feature.is_core() { return @status(feature.component) != :absent }
  Audience.all.any(audience => @runs(feature, audience))
}

pub fn Setup.set_status(edit self, component: Component, status: Status) {
  claim @status(component) == status
  claim leaves_others_alone(old self, self, component)

  // No other component is listed or dropped, and this one keeps its settings and its records.
  claim every other: Component {
    other == component or @status(other) == (old self).status(other)
  }

  claim identical(self, Setup { ..old self, statuses: @statuses })

  @statuses[component] = status
}

// Switches a feature on or off for some audiences, and leaves it as it was for the rest.
pub fn Setup.switch(edit self, feature: Feature, audiences: [Audience], is_on: Bool) {
  claim every audience: Audience {
    @is_set(feature, audience)
      == if audiences.has(audience) { is_on } else { (old self).is_set(feature, audience) }
  }

  claim leaves_others_alone(old self, self, feature.component)

  // Every other switch stays as it was, even in the same component.
  claim identical(self, Setup { ..old self, audiences: @audiences })
  claim every other: Feature, audience: Audience {
    other == feature or @is_set(other, audience) == (old self).is_set(other, audience)
  }

  // So only a core's switch can start or stop another feature, and only one of its own options.
  claim every other: Feature, audience: Audience {
    if feature != other and feature != other.component.core {
      @runs(other, audience) == (old self).runs(other, audience)
    }
  }

  chosen = Audience.all.filter(it => if audiences.has(it) { is_on } else { @is_set(feature, it) })
  @audiences[feature] = chosen
}

pub fn Setup.set_statement(edit self, feature: Feature, statement: Statement?) {
  claim @statements.get(feature) == statement
  claim identical(self, Setup { ..old self, statements: @statements })
  claim every other: Feature {
    other == feature or @statements.get(other) == (old @statements).get(other)
  }

  claim leaves_others_alone(old self, self, feature.component)

  // Forgetting a record makes the feature unknown again, and not harmless.
  claim if feature.record() is none { @is_known(feature) == (statement is not none) }

  match statement {
    some(given) => @statements[feature] = given
    none => _ = @statements.swap_remove(feature)
  }
}

// A form stays open while other tabs save, so it says which record it has shown. Returns false if
// that's no longer the one that's saved.
pub fn Setup.replace_statement(
  edit self,
  feature: Feature,
  shown: Statement?,
  statement: Statement?,
) -> Bool {
  claim result == ((old @statements).get(feature) == shown)
  claim if result { @statements.get(feature) == statement } else { identical(self, old self) }
  claim identical(self, Setup { ..old self, statements: @statements })
  claim leaves_others_alone(old self, self, feature.component)
  claim every other: Feature {
    other == feature or @statements.get(other) == (old @statements).get(other)
  }

  // No record is lost but the one that was shown.
  claim every other, before in old @statements {
    (other == feature and shown == before) or @statements.get(other) == before
  }

  if @statements.get(feature) != shown { return false }
  @set_statement(feature, statement)
  true
}

// Every component but `changed` does just what it did before.
pub spec fn leaves_others_alone(before: Setup, after: Setup, changed: Component) -> Bool {
  every feature: Feature, practice: Practice, audience: Audience {
    if feature.component != changed {
      after.does(feature, practice, audience) == before.does(feature, practice, audience)
    }
  }
}
