// The words of a declaration. The screen and the downloaded file are both made from these.
import fields
import time
import ./english
import ./rules/flows { Disclosure, Flow, disclosures, kinds_in, kinds_not_in }

// A draft's stage says whether it has an unknown component.
pub type Stage = incomplete | draft | declared(time.Date)

pub data Subject { game: Text, version: Text, stage: Stage, flows: List<Flow> }

pub data Row { kind: Text, purpose: Text, partner: Text, players: Text }
pub Row is fields.Fields

pub data Section { heading: Text, text: Text }

pub data Document {
  title: Text,
  edition: Text,
  summary: Text,
  headings: Row,
  rows: List<Row>,
  sections: List<Section>,
}

pub fn Document.of(subject: Subject) -> Document {
  Document {
    title: "Privacy declaration",
    edition: "Version {subject.version} · {status(subject.stage)}",
    summary: summary(subject),
    headings: Row {
      kind: "Data",
      purpose: "Why",
      partner: "Shared with",
      players: "Collected from",
    },
    rows: disclosures(subject.flows).map(row),
    sections: not_collected(subject) + [Section { heading: "Terms", text: terms }],
  }
}

const terms = "Children are under 13, teens are 13 to 17, and adults are 18 and over. Other regions are all those outside Vietnam, Europe and the USA. Data is shared if another company gets it for its own use."

fn status(stage: Stage) -> Text {
  if stage is :declared(date) { "Declared on {date}" } else { "Draft, not for publication" }
}

fn summary(subject: Subject) -> Text {
  if subject.stage == :incomplete {
    return "This list is incomplete, because a component's behavior is unknown."
  }

  collected = kinds_in(subject.flows).size
  shared = kinds_in(subject.flows.filter(it => it.practice.partner is not none)).size
  if collected == 0 { return "This game collects no player data." }
  "This game collects {collected.with_noun("kind", "kinds")} of player data, and shares {if shared == 0 { "none" } else { "{shared}" }} with other companies."
}

fn row(line: Disclosure) -> Row {
  Row {
    kind: line.practice.kind.label,
    purpose: line.practice.purpose.label,
    partner: line.practice.partner.map(english.company) else "Not shared",
    players: english.players(line.audiences),
  }
}

// While a component is unknown, not even a draft says that something isn't collected.
fn not_collected(subject: Subject) -> List<Section> {
  kinds = kinds_not_in(subject.flows)
  if subject.stage == :incomplete or kinds.is_empty() { return [] }
  [Section { heading: "Not collected", text: kinds.map(it => "{it.label}").join(" · ") }]
}
