// Small questions about a list of flows.
import ./audience { Audience }
import ./component { Component, in_order }
import ./flows { Flow }
import ./practice { Kind, Practice }
import ./same_line { requires }
import ./setup { Setup }

// The flows of a release that may or may not go on in this setup. They count as neither.
pub fn doubts_in(released: [Flow], setup: Setup) -> List<Flow> {
  claim every flow: Flow {
    result.has(flow) == (released.has(flow) and setup.is_in_doubt(flow.feature))
  }

  released.filter(flow => setup.is_in_doubt(flow.feature))
}

pub fn components_in(flows: [Flow]) -> List<Component> {
  claim every component: Component {
    result.has(component) == any flow in flows { flow.feature.component() == component }
  }

  in_order(flows.map(flow => flow.feature.component()))
}

pub fn kinds_in(flows: [Flow]) -> List<Kind> {
  claim every kind: Kind {
    result.has(kind) == any flow in flows { flow.practice.kind == kind }
  }

  Kind.all.filter(kind => flows.any(flow => flow.practice.kind == kind))
}

// What a declaration lists as not collected.
pub fn kinds_not_in(flows: [Flow]) -> List<Kind> {
  claim every kind: Kind {
    result.has(kind) == every flow in flows { flow.practice.kind != kind }
  }

  Kind.all.filter(kind => of_kind(flows, kind).is_empty())
}

pub fn of_kind(flows: [Flow], kind: Kind) -> List<Flow> {
  flows.filter(flow => flow.practice.kind == kind)
}

// No proof needs this. It checks `of_kind` itself, which the list of changes shares with its
// claims.
pub proof fn of_kind_is_exact(flows: [Flow], kind: Kind, practice: Practice, audience: Audience) {
  claim requires(of_kind(flows, kind), practice, audience)
    == (practice.kind == kind and requires(flows, practice, audience))
}
