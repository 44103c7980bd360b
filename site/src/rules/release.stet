// A finished declaration, and the one way to make one.
import json { Json }
import time
import ./audience { Audience }
import ./changes { beyond }
import ./component { Component, Feature }
import ./country { is_in_wrong_country, with_wrong_country }
import ./declaration { disclosures, tells_of }
import ./declaration_proofs { no_player_is_misled }
import ./draft { Draft, happens, true_answer_is_true }
import ./flows { Flow, derive, traces }
import ./practice { Practice }
import ./questions { Question, all_questions }
import ./same_line { requires }
import ./setup { Setup }

// It keeps its own flows, so a later edition of the catalog can't rewrite what was declared.
pub type Release {
  pub readonly game_name: Text,
  pub readonly version: Text,
  pub readonly date: time.Date,
  pub readonly setup: Setup,
  pub readonly flows: List<Flow>,
  pub readonly answers: Map<Question, Bool>,
}
  // These are also checked whenever a release is loaded from storage or from a file.
  // Earlier editions could finish a version that only reads as blank, so those still open.
  claim not @version.trim().is_empty()
  claim every question, is_yes in @answers { is_yes == question.true_answer(@flows) }
  claim every question in all_questions() { @answers.has(question) }
  claim @setup.unknowns().is_empty()
  claim every flow in @flows { could_come_from(flow, @setup) }
  claim every feature in @setup.features() {
    @flows.any(flow => flow.feature == feature)
      or @setup.reach(feature).is_empty()
      or @setup.collects_nothing(feature)
  }
  // allow(slow-guard): A record is typed in line by line, and drawing it compares as many pairs.
  claim every feature in @setup.features() {
    if feature.catalog_record() is none and not @setup.reach(feature).is_empty() {
      every practice in @setup.practices(feature) {
        @flows.any(flow => flow.feature == feature and flow.practice == practice)
      }
    }
  }

pub Release is Json

// What a feature in the catalog does isn't compared, since its record may have changed since.
fn could_come_from(flow: Flow, setup: Setup) -> Bool {
  not flow.audiences.is_empty()
    and flow.audiences == setup.reach(flow.feature)
    and (flow.feature.catalog_record() is not none
      or setup.practices(flow.feature).has(flow.practice))
}

// Wherever a release came from, a player for whom any of its features runs is on one of its lines,
// unless that feature is recorded as collecting nothing.
pub proof fn no_release_is_hollow(release: Release, feature: Feature, audience: Audience) {
  require release.setup.runs(feature, audience)

  // Loading or finishing a release makes this list, which could only fail by filling the memory.
  require release.setup.unknowns() returns _
  claim release.setup.is_known(feature)
  claim release.setup.collects_nothing(feature)
    or any line in disclosures(release.flows) { line.audiences.has(audience) }

  prove release.setup.features().has(feature)

  if release.flows.first_where(it => it.feature == feature) is some(found) {
    no_player_is_misled(release.flows, found.practice, audience)
  }
}

// So a finished release's changes have nothing under "Not known yet", wherever it came from.
pub proof fn no_release_is_in_doubt(release: Release, feature: Feature) {
  // Loading or finishing a release makes this list, as above.
  require release.setup.unknowns() returns _
  claim not release.setup.is_in_doubt(feature)
}

pub spec fn is_all_known(setup: Setup) -> Bool {
  components = every component: Component {
    setup.status(component) == :absent or setup.is_known(component.core())
  }

  options = every feature: Feature, audience: Audience {
    if setup.runs(feature, audience) { setup.is_known(feature) }
  }

  components and options
}

pub spec fn is_truthful(draft: Draft) -> Bool {
  every question: Question {
    draft.answers.get(question) == happens(question, draft.setup)
  }
}

// No feature that runs for anyone has a company in the wrong country.
pub spec fn has_right_countries(setup: Setup) -> Bool {
  every feature: Feature, practice: Practice, audience: Audience {
    if setup.does(feature, practice, audience) { not is_in_wrong_country(practice) }
  }
}

pub fn is_ready(draft: Draft) -> Bool {
  claim result
    == (is_all_known(draft.setup) and has_right_countries(draft.setup) and is_truthful(draft))

  flows = derive(draft.setup)
  prove every question: Question {
    question.true_answer(flows) == happens(question, draft.setup)
  } by {
    true_answer_is_true(question, draft.setup)
  }

  prove is_truthful(draft)
    == all_questions().all(question => draft.answers.get(question) == question.true_answer(flows))

  proof unknowns_are_exact(draft.setup)
  proof wrong_countries_are_exact(draft.setup)
  draft.setup.unknowns().is_empty()
    and with_wrong_country(flows).is_empty()
    and all_questions().all(question => draft.answers.get(question) == question.true_answer(flows))
}

proof fn unknowns_are_exact(setup: Setup) {
  claim setup.unknowns().is_empty() == is_all_known(setup)

  if setup.unknowns().first() is some(feature) { prove setup.unknowns().has(feature) }
}

proof fn wrong_countries_are_exact(setup: Setup) {
  claim with_wrong_country(derive(setup)).is_empty() == has_right_countries(setup)

  if with_wrong_country(derive(setup)).first() is some(flow) {
    prove traces(derive(setup), flow.feature, flow.practice, flow.audiences[0])
  }
}

pub fn Release.of(game_name: Str, draft: Draft, date: time.Date) -> Release? {
  claim (result is not none) == (is_ready(draft) and not draft.version.trim().is_empty())
  claim if result is some(release) {
    release.flows == derive(draft.setup) and identical(release.answers, draft.answers)
  }

  claim if result is some(release) {
    identical(release.setup, draft.setup.without_other_versions())
      and release.game_name == game_name
      and release.version == draft.version.trim()
      and release.date == date
  }

  // No player has anything done with their data that the declaration doesn't tell them about.
  claim every feature: Feature, practice: Practice, audience: Audience {
    if result is some(release) and draft.setup.does(feature, practice, audience) {
      tells_of(disclosures(release.flows), practice, audience)
    }
  }

  // No new release puts a company in the wrong country. One that was saved earlier may.
  claim if result is some(release) {
    every flow in release.flows { not is_in_wrong_country(flow.practice) }
  }

  if not is_ready(draft) or draft.version.trim().is_empty() { return none }
  prove every question, is_yes in draft.answers {
    is_yes == question.true_answer(derive(draft.setup))
  } by {
    true_answer_is_true(question, draft.setup)
  }

  prove every feature: Feature {
    derive(draft.setup).any(flow => flow.feature == feature)
      or draft.setup.reach(feature).is_empty()
      or draft.setup.collects_nothing(feature)
  } by {
    known_feature_has_a_flow(draft.setup, feature)
  }

  setup = draft.setup.without_other_versions()
  proof unknowns_are_exact(setup)
  prove every feature in setup.features() {
    every practice in setup.practices(feature) {
      setup.reach(feature).is_empty()
        or derive(draft.setup).any(flow => flow.feature == feature and flow.practice == practice)
    }
  } by {
    practice_has_a_flow(draft.setup, feature, practice)
  }

  Release {
    game_name,
    version: draft.version.trim(),
    date,
    setup,
    flows: derive(draft.setup),
    answers: draft.answers,
  }
}

proof fn practice_has_a_flow(setup: Setup, feature: Feature, practice: Practice) {
  require setup.practices(feature).has(practice)
  claim setup.reach(feature).is_empty()
    or derive(setup).any(flow => flow.feature == feature and flow.practice == practice)

  if setup.reach(feature).first() is some(audience) {
    prove traces(derive(setup), feature, practice, audience)
  }
}

proof fn known_feature_has_a_flow(setup: Setup, feature: Feature) {
  require is_all_known(setup)
  claim derive(setup).any(flow => flow.feature == feature)
    or setup.reach(feature).is_empty()
    or setup.collects_nothing(feature)

  if not setup.collects_nothing(feature) and setup.reach(feature).first() is some(audience) {
    prove setup.runs(feature, audience)
    prove traces(derive(setup), feature, setup.practices(feature)[0], audience)
  }
}

// What today's catalog records of this release's setup, and its declaration leaves out.
pub fn Release.omissions(self) -> List<Flow> {
  claim every feature: Feature, practice: Practice, audience: Audience {
    traces(result, feature, practice, audience)
      == (@setup.does(feature, practice, audience) and not requires(@flows, practice, audience))
  }

  // Wherever it came from, a release with no omissions tells every player all that's done.
  claim every feature: Feature, practice: Practice, audience: Audience {
    if result.is_empty() and @setup.does(feature, practice, audience) {
      tells_of(disclosures(@flows), practice, audience)
    }
  }

  beyond(derive(@setup), @flows)
}

// In the questionnaire's order.
pub fn Release.listed_answers(self) -> List<(Question, Bool)> {
  claim every question: Question, is_yes: Bool {
    result.has((question, is_yes)) == (is_yes == question.true_answer(@flows))
  }

  all_questions().filter_map(question => @answers.get(question).map(is_yes => (question, is_yes)))
}
