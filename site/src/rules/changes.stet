// What has changed from one release to the next.
import ./audience { Audience }
import ./catalog { Component, Feature }
import ./flows { Flow, components_in, of_kind, requires }
import ./practice { Kind, Practice }
import ./questions { Question, all_questions }
import ./setup { Setup }

// The part of `flows` that `others` doesn't require. Which component requires it makes no
// difference, so swapping one component for another that does the same is no change.
pub fn beyond(flows: [Flow], others: [Flow]) -> List<Flow> {
  claim every practice: Practice, audience: Audience {
    requires(result, practice, audience)
      == (requires(flows, practice, audience) and not requires(others, practice, audience))
  }

  narrowed = flows.map(flow => Flow {
    ..flow,
    audiences: flow.audiences.filter(audience => not requires(others, flow.practice, audience)),
  })

  narrowed.filter(flow => not flow.audiences.is_empty())
}

pub type Trend = started | changed | stopped

pub data DataChange { kind: Kind, trend: Trend, gained: List<Flow>, lost: List<Flow> }

pub fn data_changes(before: [Flow], after: [Flow]) -> List<DataChange> {
  found =
    Kind.all.filter_map(kind => data_change(kind, of_kind(before, kind), of_kind(after, kind)))
  found.sorted_by(change => Int(change.trend))
}

fn data_change(kind: Kind, before: [Flow], after: [Flow]) -> DataChange? {
  (gained, lost) = (beyond(after, before), beyond(before, after))
  if gained.is_empty() and lost.is_empty() { return none }
  trend: Trend = if before.is_empty() {
    :started
  } else if after.is_empty() {
    :stopped
  } else {
    :changed
  }

  DataChange { kind, trend, gained, lost }
}

// Data that a component has stopped collecting, and that stays declared because of others.
pub data Holdover { kind: Kind, stopped: List<Component>, remaining: List<Component> }

pub fn holdovers(before: [Flow], after: [Flow]) -> List<Holdover> {
  Kind.all.filter_map(kind => {
    remaining = components_in(of_kind(after, kind))
    stopped = components_in(of_kind(before, kind)).filter(it => not remaining.has(it))
    if stopped.is_empty() or remaining.is_empty() { return none }
    some(Holdover { kind, stopped, remaining })
  })
}

pub data FeatureChange { feature: Feature, gained: List<Audience>, lost: List<Audience> }

pub fn feature_changes(before: Setup, after: Setup) -> List<FeatureChange> {
  compared = Feature.all.map(feature => FeatureChange {
    feature,
    gained: after.reach(feature).filter(audience => not before.runs(feature, audience)),
    lost: before.reach(feature).filter(audience => not after.runs(feature, audience)),
  })

  compared.filter(change => not change.gained.is_empty() or not change.lost.is_empty())
}

// The questions that the store needs a different answer to.
pub fn changed_questions(before: [Flow], after: [Flow]) -> List<Question> {
  all_questions().filter(question => question.true_answer(before) != question.true_answer(after))
}
