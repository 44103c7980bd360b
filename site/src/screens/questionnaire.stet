// The sample store's questionnaire, where each answer is checked as it's given.
import icons { Icon }
import ../english
import ../frame { Frame, Heading, NextStep }
import ../parts/trace { NoSource, Trace }
import ../rules/draft { Finding }
import ../rules/practice { Kind }
import ../rules/questions { Question, audience_questions }
import ../studio

view Questionnaire() at "/questionnaire" in Frame {
  live total = studio.findings.size
  live agreed = studio.findings.count(it => it.verdict == :agrees)

  <Heading
    title="Questionnaire"
    lead="A sample store's questions. Answer Yes if it's true of any player, anywhere. Data is shared if another company gets it for its own use."
  >
    if studio.unanswered > 0 {
      <button on.click={studio.answer_the_rest()}>
        <Icon name={icons.wand_sparkles}/>"Fill the blanks from the components"
      </button>
    }
  </Heading>
  <div class="tally">
    <progress aria-label="Answers that agree" max={@total} value={@agreed}></progress>
    <span>"{@agreed} of {@total} answers agree with the components"</span>
  </div>
  if not studio.unknowns.is_empty() {
    names = studio.unknowns.map(it => studio.names.in_full(it))
    <p class="alert warning">
      "No answer can be checked against {english.list(names, conjunction: "or")} yet, so a No may still turn out to be wrong."
    </p>
  }
  <div class="card part">
    <h2>"Data"</h2>
    for kind in Kind.all {
      <QuestionRow
        title={kind.label}
        hint={kind.hint}
        questions={[:collects(kind), :shares(kind)]}
      />
    }
  </div>
  <div class="card part">
    <h2>"Players"</h2>
    for index, question in audience_questions key index {
      <QuestionRow title={english.ask(question)} questions={[question]}/>
    }
  </div>
  <NextStep to="/declaration" label="the declaration"/>
}

view QuestionRow(title: Str, hint: Str = "", questions: List<Question>) {
  var refused: Question? = none
  live findings = studio.findings.filter(it => questions.has(it.question))

  fn answer(question: Question, is_yes: Bool) {
    @refused = if studio.answer(question, is_yes) { none } else { question }
  }

  <div class="question-row" tabindex="-1">
    <div class="asked">
      <strong>{title}</strong>
      <small class="muted">{hint}</small>
    </div>
    for index, finding in @findings key index {
      <YesOrNo finding={finding} on.answer={answer(finding.question, value)}/>
    }
    for index, finding in @findings key index {
      <Objection finding={finding} was_refused={@refused == finding.question}/>
    }
  </div>
}

table caption(question: Question) -> Str {
  :collects(_) => "Collected?"
  :shares(_)   => "Shared?"
  else         => ""
}

view YesOrNo(finding: Finding, on.answer: Bool) {
  <div class="choice" data-verdict={finding.verdict}>
    <small class="muted">{caption(finding.question)}</small>
    <div class="segmented">
      for is_yes in [true, false] {
        <button
          aria-label="{english.ask(finding.question)} {english.yes_or_no(is_yes)}"
          aria-pressed={finding.answer == is_yes}
          on.click={on.answer(is_yes)}
        >
          {english.yes_or_no(is_yes)}
        </button>
      }
    </div>
  </div>
}

view Objection(finding: Finding, was_refused: Bool) {
  question = english.ask(finding.question)

  if was_refused and not finding.evidence.is_empty() {
    <div class="objection" role="alert">
      <strong>"{question} “No” is refused, because of:"</strong>
      <Trace evidence={finding.evidence}/>
    </div>
  } else if finding.verdict == :contradicted {
    <div class="objection">
      <strong>"{question} Your “No” is now contradicted by:"</strong>
      <Trace evidence={finding.evidence}/>
    </div>
  } else if finding.verdict == :unsupported {
    <div class="objection mild">
      <strong>"{question} No component supports your “Yes”."</strong>
      <NoSource question={finding.question}/>
    </div>
  } else if finding.verdict == :waiting {
    records = if finding.doubted.size == 1 { "record" } else { "records" }
    features = english.list(finding.doubted.map(it => studio.names.in_full(it)))
    <div class="objection mild">
      <strong>"{question} Your “Yes” is waiting for the {records} of {features}."</strong>
    </div>
  }
}
