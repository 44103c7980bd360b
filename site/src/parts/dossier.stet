// All that's produced for one release, a tab for each part.
import widgets/tabs
import ../change_log { Group }
import ../document { Document, Language, Stage, Subject }
import ../english
import ../plain_text
import ../rules/questions { Question }
import ../rules/release { Release }
import ../rules/setup { Setup }
import ./export_buttons { ExportButtons }
import ./paper { Paper }

type Part = declaration | changes | answers

table remark_on_changes(stage: Stage, is_first: Bool, is_same: Bool) -> Text? {
  _           | true | _    => "This is the first release, so there's nothing to compare it with."
  :incomplete | _    | _    => "A component's behavior is unknown, so this list may still change."
  _           | _    | true => "Nothing has changed. The same data is collected and shared as before."
  _           | _    | _    => none
}

// A draft has no answers to give the store, and nothing of it can be exported.
pub view Dossier(
  subject: Subject,
  setup: Setup,
  previous: Release?,
  answers: List<(Question, Bool)> = [],
) {
  var part = Part.declaration
  var language = Language.en
  live groups = previous.map(it => change_log.since(it, setup, subject.flows)) else []
  live remark = remark_on_changes(subject.stage, previous is none, @groups.is_empty())
  live is_declared = subject.stage is :declared(_)
  live title = "{subject.game} {subject.version} – {name_of(@part)}"
  live file_name = if @part == :declaration {
    "{@title} ({@language.name}).txt"
  } else {
    "{@title}.txt"
  }

  live exported = match @part {
    :declaration => plain_text.of_document(Document.of(subject, @language), subject.game)
    :changes => plain_text.of_changes(@title, @remark, @groups)
    :answers => plain_text.of_answers(@title, answers)
  }

  fn name_of(part: Part) -> Text {
    match part {
      :declaration => "For players"
      :changes => previous.map(it => "Changes since {it.version}") else "Changes"
      :answers => "Store answers"
    }
  }

  <div class="bar">
    <tabs.Tabs
      id="dossier"
      aria-label="Parts"
      items={Part.all.filter(it => @is_declared or it != :answers)}
      selected={@part}
      on.select={@part = value}
    >
      view label(part) { {name_of(part)} }
    </tabs.Tabs>
    if @part == :declaration {
      <div class="segmented end" role="group" aria-label="Language">
        for choice in Language.all {
          <button aria-pressed={@language == choice} on.click={@language = choice}>
            {choice.label}
          </button>
        }
      </div>
    }
    if @is_declared { <ExportButtons text={@exported} file_name={@file_name}/> }
  </div>
  <tabs.Panel id="dossier">
    match @part {
      :declaration => <Paper subject={subject} language={@language}/>
      :changes => <ChangeList title={@title} groups={@groups} remark={@remark}/>
      :answers => <AnswerList title={@title} answers={answers}/>
    }
  </tabs.Panel>
}

view ChangeList(title: Str, groups: List<Group>, remark: Text?) {
  <div class="card report">
    <p class="eyebrow">{title}</p>
    if remark is some(text) { <p>{text}</p> }
    for group in groups key group.heading {
      <div class="group">
        <h2>{group.heading}</h2>
        <ul class="bare">
          for index, entry in group.entries key index {
            <li data-mark={entry.mark}>
              <span class="sign">{entry.mark.sign}</span>
              <span>" {entry.text} " <small class="muted">{entry.note}</small></span>
            </li>
          }
        </ul>
      </div>
    }
  </div>
}

view AnswerList(title: Str, answers: List<(Question, Bool)>) {
  <div class="card report">
    <p class="eyebrow">{title}</p>
    <ul class="bare answers">
      for index, (question, is_yes) in answers key index {
        <li class.muted={not is_yes}>
          "{english.ask(question)} " <strong>{english.yes_or_no(is_yes)}</strong>
        </li>
      }
    </ul>
  </div>
}
