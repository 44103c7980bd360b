// A release that's being prepared: its components, and the studio's answers about them.
import json { Json }
import ./audience { Audience }
import ./component { Feature }
import ./flows { Flow, derive }
import ./practice { Practice }
import ./questions { Question, all_questions }
import ./setup { Setup }

// Other files can't write `answers`, so every answer gets past the checks here.
pub type Draft { pub version: Text, pub setup: Setup, pub readonly answers: Map<Question, Bool> }

pub Draft is Json

pub fn Draft.new(version: Str) -> Draft { Draft { version, setup: Setup(), answers: Map() } }

// Some feature does what the question asks about, to some audience.
pub spec fn happens(question: Question, setup: Setup) -> Bool {
  any feature: Feature, practice: Practice, audience: Audience {
    setup.does(feature, practice, audience) and question.covers(practice, audience)
  }
}

pub proof fn true_answer_is_true(question: Question, setup: Setup) {
  claim question.true_answer(derive(setup)) == happens(question, setup)

  prove every flow in derive(setup) {
    every audience in flow.audiences { setup.does(flow.feature, flow.practice, audience) }
  }
}

// Returns false if the answer is refused.
pub fn Draft.answer(edit self, question: Question, is_yes: Bool) -> Bool {
  claim result == (is_yes or not happens(question, @setup))
  claim if result { @answers.get(question) == is_yes } else { identical(self, old self) }
  claim identical(@setup, old @setup) and @version == old @version
  claim every other: Question {
    other == question or @answers.get(other) == (old @answers).get(other)
  }

  // The studio never gets to deny collecting what even one player has had collected.
  claim every feature: Feature, practice: Practice, audience: Audience {
    if @setup.does(feature, practice, audience) and question == :collects(practice.kind) {
      is_yes or not result
    }
  }

  proof true_answer_is_true(question, @setup)
  if not is_yes and question.true_answer(derive(@setup)) { return false }
  @answers[question] = is_yes
  true
}

// Gives each unanswered question the answer that the components support.
pub fn Draft.answer_the_rest(edit self) {
  claim every question, is_yes in old @answers { @answers.get(question) == is_yes }
  claim every question: Question {
    (old @answers).has(question) or @answers.get(question) == happens(question, @setup)
  }

  claim identical(@setup, old @setup) and @version == old @version

  flows = derive(@setup)
  prove every question: Question { question.true_answer(flows) == happens(question, @setup) } by {
    true_answer_is_true(question, @setup)
  }

  for at, question in all_questions() {
    invariant every asked in all_questions()[..at] { @answers.has(asked) }
    invariant every filled, is_yes in @answers {
      (old @answers).has(filled) or is_yes == filled.true_answer(flows)
    }

    if not @answers.has(question) { @answers[question] = question.true_answer(flows) }
  }
}

// An answer that was accepted can still go wrong, when the components change afterward.
// A Yes is waiting if nothing known supports it, but a disclosure in doubt made it true.
pub type Verdict = unanswered | agrees | contradicted | unsupported | waiting

table judge(given: Bool?, true_answer: Bool, is_in_doubt: Bool) -> Verdict {
  none        | _     | _     => :unanswered
  some(false) | true  | _     => :contradicted
  some(true)  | false | true  => :waiting
  some(true)  | false | false => :unsupported
  _           | _     | _     => :agrees
}

// One question, with how its answer stands and the flows that decide it. `doubted` has the features
// whose disclosures in doubt made it true.
pub data Finding {
  question: Question,
  answer: Bool?,
  verdict: Verdict,
  evidence: List<Flow>,
  doubted: List<Feature>,
}

pub fn Draft.findings(self, doubts: [Flow]) -> List<Finding> {
  claim result.map(it => it.question) == all_questions()
  claim every finding in result {
    finding.evidence == finding.question.evidence(derive(@setup))
  }

  claim every finding in result {
    is_denied = @answers.get(finding.question) == false
    (finding.verdict == :contradicted)
      == (is_denied and finding.question.true_answer(derive(@setup)))
  }

  // What's shown as settled is just what finishing accepts.
  claim every finding in result {
    given = @answers.get(finding.question)
    finding.answer == given
      and (finding.verdict == :unanswered) == (given is none)
      and (finding.verdict == :agrees) == (given == finding.question.true_answer(derive(@setup)))
  }

  flows = derive(@setup)
  all_questions().map(question => Finding {
    question,
    answer: @answers.get(question),
    verdict: judge(
      @answers.get(question),
      question.true_answer(flows),
      question.true_answer(doubts),
    ),
    evidence: question.evidence(flows),
    doubted: question.features_behind(doubts),
  })
}
