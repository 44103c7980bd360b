// What has changed from one release to the next.
import ./audience { Audience }
import ./component { Component, Feature }
import ./flow_queries { components_in, doubts_in, of_kind }
import ./flows { Flow, traces }
import ./practice { Kind, Practice }
import ./questions { Question, all_questions }
import ./same_line { Required, reads_as, requires }
import ./setup { Setup }

// What has become of a release's disclosures, in a draft or in the next release.
pub data Comparison {
  doubts: List<Flow>,
  by_kind: List<DataChange>,
  holdovers: List<Holdover>,
  questions: List<Question>,
}

// `after` has the flows of `setup`, which say nothing of its unknown features.
pub fn compare(before: [Flow], setup: Setup, after: [Flow]) -> Comparison {
  claim every flow: Flow {
    result.doubts.has(flow) == (before.has(flow) and setup.is_in_doubt(flow.feature))
  }

  // Nothing that's in doubt is said to have stopped, in any part of the list.
  claim every flow in result.doubts {
    every change in result.by_kind {
      change.kind != flow.practice.kind or change.trend != :stopped
    }
  }

  claim every flow in result.doubts {
    every holdover in result.holdovers {
      holdover.kind != flow.practice.kind or not holdover.stopped.has(flow.feature.component())
    }
  }

  claim every flow in result.doubts {
    every audience in flow.audiences {
      not result.by_kind.any(it => requires(it.lost, flow.practice, audience))
        and not result.questions.any(it => it.covers(flow.practice, audience))
    }
  }

  // Every other change is still there, and doubt makes up none.
  claim every practice: Practice, audience: Audience {
    (was, is_now) = (requires(before, practice, audience), requires(after, practice, audience))
    result.by_kind.any(it => requires(it.gained, practice, audience)) == (is_now and not was)
      and result.by_kind.any(it => requires(it.lost, practice, audience))
        == (was and not is_now and not requires(result.doubts, practice, audience))
  }

  claim every question: Question {
    result.questions.has(question)
      == (question.true_answer(before) != question.true_answer(after)
        and not question.true_answer(result.doubts))
  }

  claim if result.doubts.is_empty() { result.by_kind == data_changes(before, after) }

  // What's in doubt is on both sides, so it's neither lost nor gained.
  doubts = doubts_in(before, setup)
  possible = after + doubts
  prove every practice: Practice, audience: Audience {
    requires(possible, practice, audience)
      == (requires(after, practice, audience) or requires(doubts, practice, audience))
  }

  prove every practice: Practice, audience: Audience {
    if requires(doubts, practice, audience) { requires(before, practice, audience) }
  }

  prove every question: Question {
    question.true_answer(possible) == (question.true_answer(after) or question.true_answer(doubts))
  }

  prove every question: Question {
    if question.true_answer(doubts) { question.true_answer(before) }
  }

  prove every flow in doubts {
    every audience in flow.audiences { requires(doubts, flow.practice, audience) }
  }

  prove every flow in doubts { of_kind(possible, flow.practice.kind).has(flow) }

  by_kind = data_changes(before, possible)
  prove every practice: Practice, audience: Audience {
    (was, may_be) = (requires(before, practice, audience), requires(possible, practice, audience))
    by_kind.any(it => requires(it.gained, practice, audience)) == (may_be and not was)
      and by_kind.any(it => requires(it.lost, practice, audience)) == (was and not may_be)
  }

  Comparison {
    doubts,
    by_kind,
    holdovers: holdovers(before, after, doubts),
    questions: changed_questions(before, possible),
  }
}

// The part of `flows` that `others` doesn't require. Which component requires it makes no
// difference, so swapping one component for another that does the same is no change.
pub fn beyond(flows: [Flow], others: [Flow]) -> List<Flow> {
  claim every practice: Practice, audience: Audience {
    requires(result, practice, audience)
      == (requires(flows, practice, audience) and not requires(others, practice, audience))
  }

  // Each change is put down to just the features that are behind it.
  claim every feature: Feature, practice: Practice, audience: Audience {
    traces(result, feature, practice, audience)
      == (traces(flows, feature, practice, audience) and not requires(others, practice, audience))
  }

  // Nothing is gained or lost that the other side has too, however its company was typed.
  claim every flow in result {
    every other in others {
      every audience in flow.audiences {
        not (reads_as(flow.practice, other.practice) and other.audiences.has(audience))
      }
    }
  }

  required = Required(others)
  narrowed = flows.map(flow => {
    covered = required.players(flow.practice)
    Flow { ..flow, audiences: flow.audiences.filter(audience => not covered.has(audience)) }
  })

  narrowed.filter(flow => not flow.audiences.is_empty())
}

pub type Trend = started | changed | stopped

pub data DataChange { kind: Kind, trend: Trend, gained: List<Flow>, lost: List<Flow> }

// The change has just what's gained and lost of its kind. That kind isn't "No longer collected"
// while any component collects it, nor "Newly collected" if one did.
pub spec fn is_exact(change: DataChange, before: [Flow], after: [Flow]) -> Bool {
  (was, now) = (of_kind(before, change.kind), of_kind(after, change.kind))
  change.gained == beyond(now, was)
    and change.lost == beyond(was, now)
    and (change.trend == :stopped) == now.is_empty()
    and (change.trend == :started) == was.is_empty()
}

spec fn has_its_kinds_lines(change: DataChange, before: [Flow], after: [Flow]) -> Bool {
  every practice: Practice, audience: Audience {
    (was, is_now) = (requires(before, practice, audience), requires(after, practice, audience))
    requires(change.gained, practice, audience)
        == (change.kind == practice.kind and is_now and not was)
      and requires(change.lost, practice, audience)
        == (change.kind == practice.kind and was and not is_now)
  }
}

fn data_changes(before: [Flow], after: [Flow]) -> List<DataChange> {
  claim every change in result { is_exact(change, before, after) }
  claim every practice: Practice, audience: Audience {
    if requires(before, practice, audience) != requires(after, practice, audience) {
      result.any(change => change.kind == practice.kind)
    }
  }

  claim every change in result { has_its_kinds_lines(change, before, after) }

  found = Kind.all.filter_map(kind => data_change(kind, before, after))
  prove every practice: Practice, audience: Audience {
    if requires(before, practice, audience) != requires(after, practice, audience) {
      found.any(change => change.kind == practice.kind)
    }
  } by {
    prove Kind.all[Int(practice.kind)] == practice.kind
  }

  found.sorted_by(change => Int(change.trend))
}

fn data_change(kind: Kind, before: [Flow], after: [Flow]) -> DataChange? {
  claim if result is some(change) { change.kind == kind and is_exact(change, before, after) }
  claim if result is some(change) { has_its_kinds_lines(change, before, after) }
  claim every practice: Practice, audience: Audience {
    if result is none and practice.kind == kind {
      requires(before, practice, audience) == requires(after, practice, audience)
    }
  }

  (earlier, later) = (of_kind(before, kind), of_kind(after, kind))

  // On each side, the flows of its kind are all that can require a practice.
  prove every practice: Practice, audience: Audience {
    requires(earlier, practice, audience)
        == (practice.kind == kind and requires(before, practice, audience))
      and requires(later, practice, audience)
        == (practice.kind == kind and requires(after, practice, audience))
  }

  (gained, lost) = (beyond(later, earlier), beyond(earlier, later))
  if gained.is_empty() and lost.is_empty() { return none }
  trend: Trend = if earlier.is_empty() {
    :started
  } else if later.is_empty() {
    :stopped
  } else {
    :changed
  }

  DataChange { kind, trend, gained, lost }
}

// Data that a component has stopped collecting, and that stays declared because of others.
pub data Holdover { kind: Kind, stopped: List<Component>, remaining: List<Component> }

fn holdovers(before: [Flow], after: [Flow], doubts: [Flow]) -> List<Holdover> {
  claim every holdover in result {
    every flow in doubts {
      if flow.practice.kind == holdover.kind { not holdover.stopped.has(flow.feature.component()) }
    }
  }

  Kind.all.filter_map(kind => {
    remaining = components_in(of_kind(after, kind))
    unsure = of_kind(doubts, kind).map(it => it.feature.component())
    stopped = components_in(of_kind(before, kind))
      .filter(it => not remaining.has(it) and not unsure.has(it))
    if stopped.is_empty() or remaining.is_empty() { return none }
    some(Holdover { kind, stopped, remaining })
  })
}

pub data FeatureChange { feature: Feature, gained: List<Audience>, lost: List<Audience> }

pub fn feature_changes(before: Setup, after: Setup) -> List<FeatureChange> {
  claim every change in result {
    every audience: Audience {
      (ran, runs) = (before.runs(change.feature, audience), after.runs(change.feature, audience))
      change.gained.has(audience) == (runs and not ran)
        and change.lost.has(audience) == (ran and not runs)
    }
  }

  claim every feature: Feature, audience: Audience {
    if before.runs(feature, audience) != after.runs(feature, audience) {
      result.any(change => change.feature == feature)
    }
  }

  features = after.features() + before.features().filter(it => not after.has(it))
  compared = features.map(feature => FeatureChange {
    feature,
    gained: reached_only_in(after, before, feature),
    lost: reached_only_in(before, after, feature),
  })

  compared.filter(change => not change.gained.is_empty() or not change.lost.is_empty())
}

fn reached_only_in(setup: Setup, other: Setup, feature: Feature) -> List<Audience> {
  claim every audience: Audience {
    result.has(audience) == (setup.runs(feature, audience) and not other.runs(feature, audience))
  }

  setup.reach(feature).filter(audience => not other.runs(feature, audience))
}

pub data Update { component: Component, from: Text, to: Text }

// Both sides list the component, with these versions, and those differ.
pub spec fn is_update(update: Update, before: Setup, after: Setup) -> Bool {
  before.status(update.component) != :absent
    and after.status(update.component) != :absent
    and before.version(update.component) == update.from
    and after.version(update.component) == update.to
    and update.from != update.to
}

pub fn updates(before: Setup, after: Setup) -> List<Update> {
  claim every update: Update { result.has(update) == is_update(update, before, after) }

  after.listed().filter_map(component => {
    (from, to) = (try before.version(component), try after.version(component))
    if from == to or before.status(component) == :absent { return none }
    some(Update { component, from, to })
  })
}

// The questions that the store needs a different answer to.
fn changed_questions(before: [Flow], after: [Flow]) -> List<Question> {
  claim every question: Question {
    result.has(question) == (question.true_answer(before) != question.true_answer(after))
  }

  all_questions().filter(question => question.true_answer(before) != question.true_answer(after))
}
