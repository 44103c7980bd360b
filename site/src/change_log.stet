// The words of the list of changes. The screen and the downloaded file are both made from these.
import ./english
import ./rules/changes {
  DataChange, FeatureChange, Holdover, Trend, Update, compare, feature_changes, updates,
}
import ./rules/component { in_order }
import ./rules/flows { Flow }
import ./rules/names { Names }
import ./rules/questions { Question }
import ./rules/release { Release }
import ./rules/same_line { each_line_once }
import ./rules/setup { Setup }

pub table Mark | sign: Str {
  added        | "+"
  removed      | "−"
  kept         | "="
  updated      | "~"
  in_doubt     | "?"
}

pub data Entry { mark: Mark, text: Text, note: Text }
pub data Group { heading: Text, entries: List<Entry> }

table heading(trend: Trend) -> Str {
  :started => "Newly collected"
  :changed => "Collected differently"
  :stopped => "No longer collected"
}

// A group with nothing in it is left out.
pub fn since(previous: Release, setup: Setup, flows: [Flow]) -> List<Group> {
  names = Names(setup, older: previous.setup)
  found = compare(previous.flows, setup, flows)
  doubts = Group { heading: "Not known yet", entries: flow_entries(:in_doubt, found.doubts, names) }
  trends = Trend.all.map(trend => Group {
    heading: heading(trend),
    entries: found.by_kind.filter(it => it.trend == trend).flat_map(it => data_entries(it, names)),
  })

  kept = found.holdovers.map(it => holdover_entry(it, names))
  answers = found.questions.map(it => answer_entry(it, flows))
  features = component_entries(previous.setup, setup, names)
  others = [
    Group { heading: "Still declared", entries: kept },
    Group { heading: "Answers to change in the store", entries: answers },
    Group { heading: "Components and options", entries: features },
  ]

  ([doubts] + trends + others).filter(group => not group.entries.is_empty())
}

fn data_entries(change: DataChange, names: Names) -> List<Entry> {
  flow_entries(:added, change.gained, names) + flow_entries(:removed, change.lost, names)
}

fn flow_entries(mark: Mark, flows: [Flow], names: Names) -> List<Entry> {
  each_line_once(flows).map(flow => {
    note = "{english.players(flow.audiences)} · {names.in_full(flow.feature)}"
    Entry { mark, text: english.usage(flow.practice), note }
  })
}

fn holdover_entry(holdover: Holdover, names: Names) -> Entry {
  stopped = english.components(holdover.stopped, names)
  remaining = english.components(holdover.remaining, names)
  note = "No longer collected by {stopped}, but collected by {remaining}"
  Entry { mark: :kept, text: holdover.kind.label, note }
}

fn answer_entry(question: Question, flows: [Flow]) -> Entry {
  text = english.ask(question)
  if question.true_answer(flows) { return Entry { mark: :added, text, note: "From No to Yes" } }
  Entry { mark: :removed, text, note: "From Yes to No" }
}

// Each component's update comes before its switches.
fn component_entries(before: Setup, after: Setup, names: Names) -> List<Entry> {
  (updated, switched) = (updates(before, after), feature_changes(before, after))
  changed = updated.map(it => it.component) + switched.map(it => it.feature.component())
  in_order(changed).flat_map(component => {
    own = switched.filter(it => it.feature.component() == component)
    updated.filter(it => it.component == component).map(it => update_entry(it, names))
      + own.flat_map(it => feature_entries(it, names))
  })
}

fn update_entry(update: Update, names: Names) -> Entry {
  note = "Updated from {update.from} to {update.to}"
  Entry { mark: :updated, text: names.of(update.component), note }
}

fn feature_entries(change: FeatureChange, names: Names) -> List<Entry> {
  text = names.in_full(change.feature)
  var entries = List<Entry>()
  if not change.gained.is_empty() {
    entries.push(Entry {
      mark: :added,
      text,
      note: "Turned on {english.for_players(change.gained)}",
    })
  }

  if not change.lost.is_empty() {
    entries.push(Entry {
      mark: :removed,
      text,
      note: "Turned off {english.for_players(change.lost)}",
    })
  }

  entries
}
