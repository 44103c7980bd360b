// All that's produced for one release, a tab for each part.
import widgets/tabs
import ../change_log { Group }
import ../document { Language, Subject }
import ../rules/release { Release }
import ../rules/setup { Setup }
import ./paper { Paper }

type Part = declaration | changes

pub view Dossier(subject: Subject, setup: Setup, previous: Release?) {
  var part = Part.declaration
  var language = Language.en
  live groups = previous.map(it => change_log.since(it, setup, subject.flows)) else []
  live changes_title = previous.map(it => "Changes since {it.version}") else "Changes"

  <div class="bar">
    <tabs.Tabs
      id="dossier"
      aria-label="Parts"
      items={Part.all}
      selected={@part}
      on.select={@part = value}
    >
      view label(part) {
        match part {
          :declaration => "For players"
          :changes => "{@changes_title}"
        }
      }
    </tabs.Tabs>
    if @part == :declaration {
      <div class="segmented end" role="group" aria-label="Language">
        for choice in Language.all {
          <button aria-pressed={@language == choice} on.click={@language = choice}>
            {choice.label}
          </button>
        }
      </div>
    }
  </div>
  <tabs.Panel id="dossier">
    match @part {
      :declaration => <Paper subject={subject} language={@language}/>
      :changes => <ChangeList
        groups={@groups}
        is_first={previous is none}
        is_incomplete={subject.stage == :incomplete}
      />
    }
  </tabs.Panel>
}

view ChangeList(groups: List<Group>, is_first: Bool, is_incomplete: Bool) {
  <div class="card changes">
    if is_first {
      <p>"This is the first release, so there's nothing to compare it with."</p>
    } else if is_incomplete {
      <p class="alert warning">
        "A component's behavior is unknown, so this list may still change."
      </p>
    } else if groups.is_empty() {
      <p>"Nothing has changed. The same data is collected and shared, from the same players."</p>
    }
    for group in groups key group.heading {
      <div class="group">
        <h2>{group.heading}</h2>
        <ul class="bare">
          for index, entry in group.entries key index {
            <li data-mark={entry.mark}>
              <span class="sign">{entry.mark.sign}</span>
              <span>" {entry.text} " <small class="muted">{entry.note}</small></span>
            </li>
          }
        </ul>
      </div>
    }
  </div>
}
