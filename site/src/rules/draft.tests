import ./setup { Record }

fn verdict(draft: Draft, question: Question) -> Verdict? {
  draft.findings([]).first_where(it => it.question == question)?.verdict
}

test "a No is refused when a single audience has it collected" (audience: Audience) {
  var draft = Draft("1.0")
  draft.setup.set_status(:catalog(:cho_noi), :on)
  draft.setup.switch(:catalog(:cho_noi_nearby), [audience], true)
  expect not draft.answer(:collects(:precise_location), false)
  expect verdict(draft, :collects(:precise_location)) == :unanswered

  draft.setup.set_status(:catalog(:cho_noi), :off)
  expect draft.answer(:collects(:precise_location), false)
}

test "an answer is judged again when the components change" {
  var draft = Draft("1.0")
  expect draft.answer(:collects(:email), false)
  expect verdict(draft, :collects(:email)) == :agrees

  draft.setup.set_status(:catalog(:cong_lang), :on)
  expect verdict(draft, :collects(:email)) == :contradicted
  expect draft.answer(:collects(:email), true)
  expect verdict(draft, :collects(:email)) == :agrees

  draft.setup.set_status(:catalog(:cong_lang), :absent)
  expect verdict(draft, :collects(:email)) == :unsupported
}

test "answering the rest leaves a wrong answer for the producer to look at" {
  var draft = Draft("1.0")
  expect draft.answer(:collects(:email), false)
  draft.setup.set_status(:catalog(:cong_lang), :on)
  draft.answer_the_rest()
  expect draft.findings([]).filter(it => it.verdict != :agrees).map(it => it.question)
    == [:collects(:email)]
}

test "a feature that collects nothing supports no Yes" (question: Question) {
  var draft = Draft("1.0")
  draft.setup.set_status(:catalog(:own_code), :on)
  nothing = Record { source: "Code review", practices: [], collects_nothing: true }
  draft.setup.set_record(:catalog(:own_code), nothing)
  expect draft.answer(question, true)
  expect verdict(draft, question) == :unsupported
}
