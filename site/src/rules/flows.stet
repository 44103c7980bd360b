// Derives what's collected, why, from whom and with whom it's shared.
import json { Json }
import ./audience { Audience }
import ./catalog { CatalogFeature }
import ./component { Component, Feature, in_order }
import ./practice { Kind, Practice, Purpose, Reading, reads_as }
import ./setup { Setup, leaves_others_alone }

// One thing that one feature does, and the players that it does it to.
pub data Flow { feature: Feature, practice: Practice, audiences: List<Audience> }

pub Flow is Json {
  version = 2

  fn upgrade(take old: FlowV1) -> Flow {
    Flow { feature: :catalog(old.feature), practice: old.practice, audiences: old.audiences }
  }
}

// A flow as it was saved before components could be added.
data FlowV1 { feature: CatalogFeature, practice: Practice, audiences: List<Audience> }

pub FlowV1 is Json

pub spec fn traces(
  flows: [Flow],
  feature: Feature,
  practice: Practice,
  audience: Audience,
) -> Bool {
  any flow in flows {
    flow.feature == feature and flow.practice == practice and flow.audiences.has(audience)
  }
}

// It's one of its feature's practices, with all of that feature's players.
pub spec fn is_whole_flow(flow: Flow, setup: Setup) -> Bool {
  setup.practices(flow.feature).has(flow.practice) and flow.audiences == setup.reach(flow.feature)
}

pub fn derive(setup: Setup) -> List<Flow> {
  // Nothing that happens is left out, and nothing is made up.
  claim every feature: Feature, practice: Practice, audience: Audience {
    traces(result, feature, practice, audience) == setup.does(feature, practice, audience)
  }

  claim every flow in result { not flow.audiences.is_empty() }
  claim every flow in result { is_whole_flow(flow, setup) }

  setup.features().flat_map(feature => flows_of(setup, feature))
}

fn flows_of(setup: Setup, feature: Feature) -> List<Flow> {
  claim every practice: Practice, audience: Audience {
    traces(result, feature, practice, audience) == setup.does(feature, practice, audience)
  }

  claim every flow in result { flow.feature == feature and not flow.audiences.is_empty() }
  claim every flow in result { is_whole_flow(flow, setup) }

  audiences = setup.reach(feature)
  if audiences.is_empty() { return [] }
  setup.practices(feature).map(practice => Flow { feature, practice, audiences })
}

// Whether the declaration has to tell an audience of a practice, whichever component is behind it,
// and however its company was typed.
pub spec fn requires(flows: [Flow], practice: Practice, audience: Audience) -> Bool {
  any flow in flows {
    reads_as(flow.practice, practice) and flow.audiences.has(audience)
  }
}

pub proof fn any_feature_can_require(flows: [Flow], practice: Practice, audience: Audience) {
  claim requires(flows, practice, audience) == has_a_source(flows, practice, audience)

  if flows.first_where(it => reads_as(it.practice, practice) and it.audiences.has(audience))
      is some(found) {
    prove traces(flows, found.feature, found.practice, audience)
  }
}

spec fn has_a_source(flows: [Flow], practice: Practice, audience: Audience) -> Bool {
  any feature: Feature, spelled: Practice {
    reads_as(spelled, practice) and traces(flows, feature, spelled, audience)
  }
}

// What some flows require, with each of their companies read just once.
pub type Required { lines: List<(Reading, List<Audience>)> }

pub fn Required.new(flows: [Flow]) -> Required {
  claim every practice: Practice, audience: Audience {
    result.covers(practice, audience) == requires(flows, practice, audience)
  }

  Required { lines: flows.map(flow => (Reading(flow.practice), flow.audiences)) }
}

pub spec fn Required.covers(self, practice: Practice, audience: Audience) -> Bool {
  any (reading, audiences) in @lines {
    reads_as(reading.practice, practice) and audiences.has(audience)
  }
}

pub fn Required.players(self, practice: Practice) -> List<Audience> {
  claim every audience: Audience { result.has(audience) == @covers(practice, audience) }

  wanted = Reading(practice)
  alike = @lines.filter(line => line.0.matches(wanted))
  Audience.all.filter(audience => alike.any(line => line.1.has(audience)))
}

// One record can have a line in two spellings, and a list shows just the first.
pub fn without_repeats(flows: [Flow]) -> List<Flow> {
  flows
    .group_by(flow => Flow {
      ..flow,
      practice: Practice { ..flow.practice, partner: flow.practice.company_as_read() },
    })
    .map((_, alike) => alike[0])
}

// The flows of a release that may or may not go on in this setup. They count as neither.
pub fn doubts_in(released: [Flow], setup: Setup) -> List<Flow> {
  claim every flow: Flow {
    result.has(flow) == (released.has(flow) and setup.is_in_doubt(flow.feature))
  }

  released.filter(flow => setup.is_in_doubt(flow.feature))
}

pub fn components_in(flows: [Flow]) -> List<Component> {
  claim every component: Component {
    result.has(component) == any flow in flows { flow.feature.component() == component }
  }

  in_order(flows.map(flow => flow.feature.component()))
}

pub fn kinds_in(flows: [Flow]) -> List<Kind> {
  claim every kind: Kind {
    result.has(kind) == any flow in flows { flow.practice.kind == kind }
  }

  Kind.all.filter(kind => flows.any(flow => flow.practice.kind == kind))
}

// What a declaration lists as not collected.
pub fn kinds_not_in(flows: [Flow]) -> List<Kind> {
  claim every kind: Kind {
    result.has(kind) == every flow in flows { flow.practice.kind != kind }
  }

  Kind.all.filter(kind => of_kind(flows, kind).is_empty())
}

pub fn of_kind(flows: [Flow], kind: Kind) -> List<Flow> {
  flows.filter(flow => flow.practice.kind == kind)
}

pub proof fn of_kind_is_exact(flows: [Flow], kind: Kind, practice: Practice, audience: Audience) {
  claim requires(of_kind(flows, kind), practice, audience)
    == (practice.kind == kind and requires(flows, practice, audience))
}

// A line of the declaration: a practice, with the players for whom it's true of the whole game.
pub data Disclosure { practice: Practice, audiences: List<Audience> }

pub spec fn discloses(lines: [Disclosure], practice: Practice, audience: Audience) -> Bool {
  any line in lines {
    reads_as(line.practice, practice) and line.audiences.has(audience)
  }
}

// Some line tells these players that this data is collected for this purpose. If the practice
// shares it, that line names the company.
pub spec fn tells_of(lines: [Disclosure], practice: Practice, audience: Audience) -> Bool {
  any told: Practice {
    discloses(lines, told, audience)
      and is_same_use(told, practice)
      and (practice.partner is none or told.partner == practice.partner)
  }
}

spec fn is_same_use(one: Practice, other: Practice) -> Bool {
  one.kind == other.kind and one.purpose == other.purpose
}

pub fn disclosures(flows: [Flow]) -> List<Disclosure> {
  // A company is named to just the players whose data it gets.
  claim every shared: Practice, audience: Audience {
    if shared.partner is not none {
      discloses(result, shared, audience) == requires(flows, shared, audience)
    }
  }

  // "Not shared" covers just the players from whom the data is collected for that purpose, and for
  // whom nothing shares it for that purpose.
  claim every kept: Practice, audience: Audience {
    is_collected = any flow in flows {
      is_same_use(flow.practice, kept) and flow.audiences.has(audience)
    }

    is_never_shared = every other: Practice {
      if is_same_use(other, kept) and requires(flows, other, audience) { other.partner is none }
    }

    if kept.partner is none {
      discloses(result, kept, audience) == (is_collected and is_never_shared)
    }
  }

  // Sharing is all that can keep a practice out of the declaration.
  claim every practice: Practice, audience: Audience {
    discloses(result, practice, audience)
      == (requires(flows, practice, audience) and not is_overruled(flows, practice, audience))
  }

  claim every line in result { not line.audiences.is_empty() }

  // No line is declared twice, however its company was typed.
  claim has_no_repeats(result)

  // A company is named just as some record names it.
  claim every line in result {
    any flow in flows { flow.practice == line.practice }
  }

  lines = all_lines(flows)
  prove every flow in flows {
    every audience in flow.audiences { requires(flows, flow.practice, audience) }
  }

  lines.filter(line => not line.audiences.is_empty())
}

spec fn has_no_repeats(lines: [Disclosure]) -> Bool {
  every later in 0..lines.size {
    every earlier in 0..later { not reads_as(lines[earlier].practice, lines[later].practice) }
  }
}

// A "Not shared" among them may cover nobody.
fn all_lines(flows: [Flow]) -> List<Disclosure> {
  claim every practice: Practice, audience: Audience {
    discloses(result, practice, audience)
      == (requires(flows, practice, audience) and not is_overruled(flows, practice, audience))
  }

  claim has_no_repeats(result)
  claim every line in result {
    any flow in flows { flow.practice == line.practice }
  }

  required = Required(flows)
  lines = practices_in(flows).map(practice => line_for(practice, flows, required))
  prove every flow in flows {
    any line in lines { reads_as(line.practice, flow.practice) }
  }

  lines
}

fn line_for(practice: Practice, flows: [Flow], required: Required) -> Disclosure {
  claim result.practice == practice
  claim every audience: Audience {
    result.audiences.has(audience)
      == (required.covers(practice, audience) and not is_overruled(flows, practice, audience))
  }

  players = required.players(practice)
  Disclosure { practice, audiences: players.filter(it => not is_overruled(flows, practice, it)) }
}

// A practice with no partner speaks for one feature, but "Not shared" speaks for the whole game.
fn is_overruled(flows: [Flow], practice: Practice, audience: Audience) -> Bool {
  practice.partner is none and shares(flows, practice.kind, practice.purpose, audience)
}

fn shares(flows: [Flow], kind: Kind, purpose: Purpose, audience: Audience) -> Bool {
  flows.any(flow => {
    is_that_use = flow.practice.kind == kind and flow.practice.purpose == purpose
    is_that_use and flow.practice.partner is not none and flow.audiences.has(audience)
  })
}

// Each of them once, as its first flow spells it.
fn practices_in(flows: [Flow]) -> List<Practice> {
  claim every flow in flows {
    any practice in result { reads_as(practice, flow.practice) }
  }

  claim every practice in result {
    any flow in flows { flow.practice == practice }
  }

  claim every later in 0..result.size {
    every earlier in 0..later { not reads_as(result[earlier], result[later]) }
  }

  var firsts = List<Reading>()
  sorted = flows.sorted_by(it => (Int(it.practice.kind), Int(it.practice.purpose)))
  for at, flow in sorted {
    invariant every done in sorted[..at] {
      any first in firsts { reads_as(first.practice, done.practice) }
    }

    invariant every first in firsts {
      any origin in flows { origin.practice == first.practice }
    }

    invariant every later in 0..firsts.size {
      every earlier in 0..later {
        not reads_as(firsts[earlier].practice, firsts[later].practice)
      }
    }

    reading = Reading(flow.practice)
    if not firsts.any(it => it.matches(reading)) { firsts.push(reading) }
  }

  firsts.map(it => it.practice)
}

// No player is told "Not shared" of data that any component shares for that purpose, and nothing
// that's done with their data goes untold. It holds of any flows, and so of a saved release's too.
pub proof fn no_player_is_misled(flows: [Flow], done: Practice, audience: Audience) {
  require requires(flows, done, audience)
  claim every told: Practice {
    if done.partner is not none and told.partner is none and is_same_use(told, done) {
      not discloses(disclosures(flows), told, audience)
    }
  }

  claim tells_of(disclosures(flows), done, audience)
}

// Turning off or removing one component never removes a disclosure that another still requires.
// Changing its audiences or its record leaves what the others do declared too, since `set_status`,
// `switch` and `replace_statement` all claim what's required here.
pub proof fn other_disclosures_stay(before: Setup, after: Setup, changed: Component) {
  require leaves_others_alone(before, after, changed)
  claim every feature: Feature, practice: Practice, audience: Audience {
    if feature.component() != changed and before.does(feature, practice, audience) {
      tells_of(disclosures(derive(after)), practice, audience)
    }
  }

  // Only new sharing can take a "Not shared" away, and a component that's off shares nothing.
  claim every feature: Feature, practice: Practice, audience: Audience {
    is_still_done = feature.component() != changed and before.does(feature, practice, audience)
    was_declared = discloses(disclosures(derive(before)), practice, audience)
    if after.status(changed) != :on and is_still_done and was_declared {
      discloses(disclosures(derive(after)), practice, audience)
    }
  }

  prove every feature: Feature, practice: Practice, audience: Audience {
    if feature.component() != changed and before.does(feature, practice, audience) {
      requires(derive(after), practice, audience)
    }
  }

  prove every kept: Practice, audience: Audience {
    if after.status(changed) != :on and is_overruled(derive(after), kept, audience) {
      is_overruled(derive(before), kept, audience)
    }
  } by {
    if derive(after).first_where(
      it => is_same_use(it.practice, kept)
        and it.practice.partner is not none
        and it.audiences.has(audience)
    ) is some(found) {
      prove traces(derive(before), found.feature, found.practice, audience)
    }
  }
}
