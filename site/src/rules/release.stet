// A finished declaration, and the one way to make one.
import json { Json }
import time
import ./audience { Audience }
import ./catalog { Component, Feature }
import ./draft { Draft, happens, true_answer_is_true }
import ./flows { Flow, derive, disclosures, tells_of }
import ./practice { Practice }
import ./questions { Question, all_questions }
import ./setup { Setup }

// It keeps its own flows, so a later edition of the catalog can't rewrite what was declared.
pub type Release {
  pub readonly game_name: Text,
  pub readonly version: Text,
  pub readonly date: time.Date,
  pub readonly setup: Setup,
  pub readonly flows: List<Flow>,
  pub readonly answers: Map<Question, Bool>,
}
  // This is also checked whenever a release is loaded from storage or from a file.
  claim every question, is_yes in @answers { is_yes == question.true_answer(@flows) }

pub Release is Json

pub spec fn is_all_known(setup: Setup) -> Bool {
  components = every component: Component {
    setup.status(component) == :absent or setup.is_known(component.core)
  }

  options = every feature: Feature, audience: Audience {
    if setup.runs(feature, audience) { setup.is_known(feature) }
  }

  components and options
}

pub spec fn is_truthful(draft: Draft) -> Bool {
  every question: Question {
    draft.answers.get(question) == happens(question, draft.setup)
  }
}

pub fn is_ready(draft: Draft) -> Bool {
  claim result == (is_all_known(draft.setup) and is_truthful(draft))

  flows = derive(draft.setup)
  prove every question: Question {
    question.true_answer(flows) == happens(question, draft.setup)
  } by {
    true_answer_is_true(question, draft.setup)
  }

  draft.setup.unknowns().is_empty()
    and all_questions().all(question => draft.answers.get(question) == question.true_answer(flows))
}

pub fn Release.of(game_name: Str, draft: Draft, date: time.Date) -> Release? {
  claim (result is not none) == is_ready(draft)
  claim if result is some(release) {
    release.flows == derive(draft.setup) and identical(release.answers, draft.answers)
  }

  claim if result is some(release) {
    identical(release.setup, draft.setup)
      and release.game_name == game_name
      and release.version == draft.version.trim()
      and release.date == date
  }

  // No player has anything done with their data that the declaration doesn't tell them about.
  claim every feature: Feature, practice: Practice, audience: Audience {
    if result is some(release) and draft.setup.does(feature, practice, audience) {
      tells_of(disclosures(release.flows), practice, audience)
    }
  }

  if not is_ready(draft) { return none }
  Release {
    game_name,
    version: draft.version.trim(),
    date,
    setup: draft.setup,
    flows: derive(draft.setup),
    answers: draft.answers,
  }
}

// In the questionnaire's order.
pub fn Release.listed_answers(self) -> List<(Question, Bool)> {
  all_questions().filter_map(question => @answers.get(question).map(is_yes => (question, is_yes)))
}
