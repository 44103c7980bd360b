// Derives what's collected, why, from whom and with whom it's shared.
import json { Json }
import ./audience { Audience }
import ./catalog { CatalogFeature, is_misplaced }
import ./component { Component, Feature, in_order }
import ./practice { Kind, Practice, Purpose, reads_as }
import ./setup { Setup, leaves_others_alone }

// One thing that one feature does, and the players that it does it to.
pub data Flow { feature: Feature, practice: Practice, audiences: List<Audience> }

pub Flow is Json {
  version = 2

  fn upgrade(take old: FlowV1) -> Flow {
    Flow { feature: :catalog(old.feature), practice: old.practice, audiences: old.audiences }
  }
}

// A flow as it was saved before components could be added.
data FlowV1 { feature: CatalogFeature, practice: Practice, audiences: List<Audience> }

pub FlowV1 is Json

pub spec fn traces(
  flows: [Flow],
  feature: Feature,
  practice: Practice,
  audience: Audience,
) -> Bool {
  any flow in flows {
    flow.feature == feature and flow.practice == practice and flow.audiences.has(audience)
  }
}

// It's one of its feature's practices, with all of that feature's players.
pub spec fn is_whole_flow(flow: Flow, setup: Setup) -> Bool {
  setup.practices(flow.feature).has(flow.practice) and flow.audiences == setup.reach(flow.feature)
}

pub fn derive(setup: Setup) -> List<Flow> {
  // Nothing that happens is left out, and nothing is made up.
  claim every feature: Feature, practice: Practice, audience: Audience {
    traces(result, feature, practice, audience) == setup.does(feature, practice, audience)
  }

  claim every flow in result { not flow.audiences.is_empty() }
  claim every flow in result { is_whole_flow(flow, setup) }

  setup.features().flat_map(feature => flows_of(setup, feature))
}

fn flows_of(setup: Setup, feature: Feature) -> List<Flow> {
  claim every practice: Practice, audience: Audience {
    traces(result, feature, practice, audience) == setup.does(feature, practice, audience)
  }

  claim every flow in result { flow.feature == feature and not flow.audiences.is_empty() }
  claim every flow in result { is_whole_flow(flow, setup) }

  audiences = setup.reach(feature)
  if audiences.is_empty() { return [] }
  setup.practices(feature).map(practice => Flow { feature, practice, audiences })
}

// Whether the declaration has to tell an audience of a practice, whichever component is behind it.
pub fn requires(flows: [Flow], practice: Practice, audience: Audience) -> Bool {
  flows.any(flow => flow.practice == practice and flow.audiences.has(audience))
}

// The claims below share `requires` with the code, so this says what it has to mean.
pub proof fn any_feature_can_require(flows: [Flow], practice: Practice, audience: Audience) {
  claim requires(flows, practice, audience)
    == any feature: Feature { traces(flows, feature, practice, audience) }
}

// The flows that have a company in the wrong country.
pub fn misplaced_in(flows: [Flow]) -> List<Flow> {
  claim every flow: Flow {
    result.has(flow) == (flows.has(flow) and is_misplaced(flow.practice))
  }

  flows.filter(flow => is_misplaced(flow.practice))
}

// The flows of a release that may or may not go on in this setup. They count as neither.
pub fn doubts_in(released: [Flow], setup: Setup) -> List<Flow> {
  claim every flow: Flow {
    result.has(flow) == (released.has(flow) and setup.is_in_doubt(flow.feature))
  }

  released.filter(flow => setup.is_in_doubt(flow.feature))
}

pub fn components_in(flows: [Flow]) -> List<Component> {
  in_order(flows.map(flow => flow.feature.component()))
}

pub fn kinds_in(flows: [Flow]) -> List<Kind> {
  claim every kind: Kind {
    result.has(kind) == any flow in flows { flow.practice.kind == kind }
  }

  Kind.all.filter(kind => flows.any(flow => flow.practice.kind == kind))
}

// What a declaration lists as not collected.
pub fn kinds_not_in(flows: [Flow]) -> List<Kind> {
  claim every kind: Kind {
    result.has(kind) == every flow in flows { flow.practice.kind != kind }
  }

  Kind.all.filter(kind => of_kind(flows, kind).is_empty())
}

pub fn of_kind(flows: [Flow], kind: Kind) -> List<Flow> {
  flows.filter(flow => flow.practice.kind == kind)
}

pub proof fn of_kind_is_exact(flows: [Flow], kind: Kind, practice: Practice, audience: Audience) {
  claim requires(of_kind(flows, kind), practice, audience)
    == (practice.kind == kind and requires(flows, practice, audience))
}

// A line of the declaration: a practice, with the players for whom it's true of the whole game.
pub data Disclosure { practice: Practice, audiences: List<Audience> }

pub spec fn discloses(lines: [Disclosure], practice: Practice, audience: Audience) -> Bool {
  any line in lines { line.practice == practice and line.audiences.has(audience) }
}

// Some line tells these players that this data is collected for this purpose. If the practice
// shares it, that line names the company.
pub spec fn tells_of(lines: [Disclosure], practice: Practice, audience: Audience) -> Bool {
  any told: Practice {
    discloses(lines, told, audience)
      and is_same_use(told, practice)
      and (practice.partner is none or told.partner == practice.partner)
  }
}

spec fn is_same_use(one: Practice, other: Practice) -> Bool {
  one.kind == other.kind and one.purpose == other.purpose
}

pub fn disclosures(flows: [Flow]) -> List<Disclosure> {
  // A company is named to just the players whose data it gets.
  claim every shared: Practice, audience: Audience {
    if shared.partner is not none {
      discloses(result, shared, audience) == requires(flows, shared, audience)
    }
  }

  // "Not shared" covers just the players from whom the data is collected for that purpose, and for
  // whom nothing shares it for that purpose.
  claim every kept: Practice, audience: Audience {
    is_collected = any flow in flows {
      is_same_use(flow.practice, kept) and flow.audiences.has(audience)
    }

    is_never_shared = every other: Practice {
      if is_same_use(other, kept) and requires(flows, other, audience) { other.partner is none }
    }

    if kept.partner is none {
      discloses(result, kept, audience) == (is_collected and is_never_shared)
    }
  }

  claim every line in result { not line.audiences.is_empty() }

  // No line is declared twice, however its company was typed.
  claim every later in 0..result.size {
    every earlier in 0..later { not reads_as(result[earlier].practice, result[later].practice) }
  }

  // A company is named just as some record names it.
  claim every line in result {
    any flow in flows { flow.practice == line.practice }
  }

  lines = practices_in(flows).map(practice => Disclosure {
    practice,
    audiences: Audience.all.filter(audience => is_declared(flows, practice, audience)),
  })

  prove every practice: Practice, audience: Audience {
    discloses(lines, practice, audience) == is_declared(flows, practice, audience)
  }

  lines.filter(line => not line.audiences.is_empty())
}

// A practice with no partner speaks for one feature, but "Not shared" speaks for the whole game.
fn is_declared(flows: [Flow], practice: Practice, audience: Audience) -> Bool {
  requires(flows, practice, audience)
    and (practice.partner is not none
      or not shares(flows, practice.kind, practice.purpose, audience))
}

fn shares(flows: [Flow], kind: Kind, purpose: Purpose, audience: Audience) -> Bool {
  flows.any(flow => {
    is_that_use = flow.practice.kind == kind and flow.practice.purpose == purpose
    is_that_use and flow.practice.partner is not none and flow.audiences.has(audience)
  })
}

fn practices_in(flows: [Flow]) -> List<Practice> {
  claim every flow in flows { result.has(flow.practice) }
  claim every practice in result {
    any flow in flows { flow.practice == practice }
  }

  var practices = List<Practice>()
  for flow in flows {
    if not practices.has(flow.practice) { practices.push(flow.practice) }
  }

  practices.sorted_by(practice => (Int(practice.kind), Int(practice.purpose)))
}

// No player is told "Not shared" of data that any component shares for that purpose, and nothing
// that's done with their data goes untold. It holds of any flows, and so of a saved release's too.
pub proof fn no_player_is_misled(flows: [Flow], done: Practice, audience: Audience) {
  require requires(flows, done, audience)
  claim every told: Practice {
    if done.partner is not none and told.partner is none and is_same_use(told, done) {
      not discloses(disclosures(flows), told, audience)
    }
  }

  claim tells_of(disclosures(flows), done, audience)
}

// Turning off or removing one component never removes a disclosure that another still requires.
// Changing its audiences or its record leaves what the others do declared too, since `set_status`,
// `switch` and `replace_statement` all claim what's required here.
pub proof fn other_disclosures_stay(before: Setup, after: Setup, changed: Component) {
  require leaves_others_alone(before, after, changed)
  claim every feature: Feature, practice: Practice, audience: Audience {
    if feature.component() != changed and before.does(feature, practice, audience) {
      tells_of(disclosures(derive(after)), practice, audience)
    }
  }

  // Only new sharing can take a "Not shared" away, and a component that's off shares nothing.
  claim every feature: Feature, practice: Practice, audience: Audience {
    is_still_done = feature.component() != changed and before.does(feature, practice, audience)
    was_declared = discloses(disclosures(derive(before)), practice, audience)
    if after.status(changed) != :on and is_still_done and was_declared {
      discloses(disclosures(derive(after)), practice, audience)
    }
  }

  prove every practice: Practice, audience: Audience {
    if after.status(changed) != :on and requires(derive(after), practice, audience) {
      requires(derive(before), practice, audience)
    }
  }

  prove every feature: Feature, practice: Practice, audience: Audience {
    if feature.component() != changed and before.does(feature, practice, audience) {
      requires(derive(after), practice, audience)
    }
  }
}
