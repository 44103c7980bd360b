// What stands between the draft and its declaration.
import icons { Icon }
import ../english
import ../rules/component { Feature }
import ../rules/country { country_problem }
import ../rules/draft { Finding }
import ../studio
import ./trace { NoSource, Trace }

pub live summary: List<Text> = [
  (studio.findings.count(it => it.verdict == :contradicted), "contradicted answer"),
  (studio.findings.count(it => it.verdict == :unsupported), "unsupported answer"),
  (studio.unanswered, "unanswered question"),
  (
    studio.setup.listed()
      .count(component => studio.unknowns.any(it => it.component() == component)),
    "unknown component",
  ),
  (studio.wrong_country_features.size, "wrong-country record"),
]
  .filter(it => it.0 > 0)
  .map(((count, noun)) => count.with_noun(noun, "{noun}s"))

// Says in a line whether the draft can be finished. Its children are what to do next.
pub view Readiness(children: view()) {
  <div class="readiness" class.ready={@summary.is_empty()}>
    <Icon name={if @summary.is_empty() { icons.shield_check } else { icons.shield_alert }}/>
    <p role="status">
      if @summary.is_empty() {
        <strong>"Ready to declare. "</strong>
        <span>"Every answer agrees with the components."</span>
      } else {
        <strong>"Not ready to declare. "</strong>
        <span>"{english.list(@summary)} to settle."</span>
      }
    </p>
    children()
  </div>
}

pub view BlockerList() {
  <ul class="bare blockers" tabindex="-1">
    for feature in studio.unknowns key feature.slug() {
      <li class="card blocker mild">
        <span class="eyebrow">"Unknown behavior"</span>
        <h3>{studio.names.in_full(feature)}</h3>
        subject = studio.setup.version(feature.component()).map(it => "version {it}") else "it"
        <p>
          "Nobody has recorded what {subject} collects, so no answer can be checked against it."
        </p>
        <a class="button small" href="/components?open={feature.component().slug()}">
          "Record it or take it out"
        </a>
      </li>
    }
    for feature in studio.wrong_country_features key feature.slug() {
      <WrongCountry feature={feature}/>
    }
    for index, finding in studio.findings key index {
      if finding.verdict is :contradicted | :unsupported { <WrongAnswer finding={finding}/> }
    }
    if studio.unanswered > 0 {
      <li class="card blocker mild">
        <span class="eyebrow">"Unanswered"</span>
        <h3>"{studio.unanswered.with_noun("question", "questions")} to go"</h3>
        <a class="button small" href="/questionnaire">"Open the questionnaire"</a>
      </li>
    }
  </ul>
}

view WrongCountry(feature: Feature) {
  // Several lines can name one company.
  live mistakes = Set.of(
    studio.wrong_country_flows.filter(it => it.feature == feature).filter_map(flow => {
      named = try flow.practice.partner
      objection = match try country_problem(flow.practice) {
        :catalog_has(known) => "the catalog has {known.name} {english.country(known)}."
        :name_says_abroad =>
          "that name says it's abroad. Leave those words out, and check where it's shared."
      }

      some("Its record puts “{named.name}” {english.country(named)}, but {objection}")
    })
  )

  <li class="card blocker">
    <span class="eyebrow">"Company in the wrong country"</span>
    <h3>{studio.names.in_full(feature)}</h3>
    for mistake in @mistakes { <p>{mistake}</p> }
    <a class="button small" href="/components?open={feature.component().slug()}">
      "Correct the record"
    </a>
  </li>
}

view WrongAnswer(finding: Finding) {
  is_contradicted = finding.verdict == :contradicted
  true_answer = english.yes_or_no(is_contradicted)

  <li class="card blocker" class.mild={not is_contradicted}>
    <span class="eyebrow">
      if is_contradicted {
        "Contradicted · you answered No"
      } else {
        "Unsupported · you answered Yes"
      }
    </span>
    <h3>{english.ask(finding.question)}</h3>
    if is_contradicted {
      <Trace evidence={finding.evidence}/>
    } else {
      <NoSource question={finding.question}/>
    }
    <button
      class="small"
      aria-label="Answer {true_answer}: {english.ask(finding.question)}"
      on.click={_ = studio.answer(finding.question, is_contradicted)}
    >
      "Answer {true_answer}"
    </button>
  </li>
}
