// The words of a declaration. The screen and the downloaded file are both made from these.
import fields
import time
import ./english
import ./rules/flows { Disclosure, Flow, disclosures, kinds_in, kinds_not_in }
import ./rules/practice { Kind }
import ./vietnamese

pub table Language | label: Str {
  en               | "English"
  vi               | "Tiếng Việt"
}

fn Language.pick(self, en: Str, vi: Str) -> Text {
  if self == :en { en } else { vi }
}

// A draft's stage says whether it has an unknown component.
pub type Stage = incomplete | draft | declared(time.Date)

pub data Subject { game: Text, version: Text, stage: Stage, flows: List<Flow> }

pub data Row { kind: Text, purpose: Text, partner: Text, players: Text }
pub Row is fields.Fields

pub data Section { heading: Text, text: Text }

pub data Document {
  title: Text,
  edition: Text,
  summary: Text,
  headings: Row,
  rows: List<Row>,
  sections: List<Section>,
}

pub fn Document.of(subject: Subject, language: Language) -> Document {
  terms = Section {
    heading: language.pick("Terms", "Giải thích từ ngữ"),
    text: language.pick(english.terms, vietnamese.terms),
  }

  version = "{language.pick("Version", "Phiên bản")} {subject.version}"
  Document {
    title: language.pick("Privacy declaration", "Bản kê khai quyền riêng tư"),
    edition: "{version} · {status(subject.stage, language)}",
    summary: summary(subject, language),
    headings: headings(language),
    rows: disclosures(subject.flows).map(line => row(line, language)),
    sections: not_collected(subject, language) + [terms],
  }
}

fn status(stage: Stage, language: Language) -> Text {
  match stage {
    :declared(day) =>
      language.pick("Declared on {day}", "Kê khai ngày {day.day}/{day.month}/{day.year}")
    else => language.pick("Draft, not for publication", "Bản nháp, không dùng để công bố")
  }
}

fn summary(subject: Subject, language: Language) -> Text {
  if subject.stage == :incomplete {
    return language.pick(
      "This list is incomplete, because a component's behavior is unknown.",
      "Danh sách này chưa đầy đủ vì có thành phần chưa rõ cách hoạt động.",
    )
  }

  collected = kinds_in(subject.flows).size
  shared = kinds_in(subject.flows.filter(it => it.practice.partner is not none)).size
  language.pick(english.totals(collected, shared), vietnamese.totals(collected, shared))
}

fn headings(language: Language) -> Row {
  Row {
    kind: language.pick("Data", "Dữ liệu"),
    purpose: language.pick("Why", "Mục đích"),
    partner: language.pick("Shared with", "Chia sẻ với"),
    players: language.pick("Collected from", "Thu thập từ"),
  }
}

fn row(line: Disclosure, language: Language) -> Row {
  (purpose, partner) = (line.practice.purpose, line.practice.partner)
  company = partner.map(it => language.pick(english.company(it), vietnamese.company(it)))
  Row {
    kind: kind_label(line.practice.kind, language),
    purpose: language.pick(purpose.label, vietnamese.purpose_label(purpose)),
    partner: company else language.pick("Not shared", "Không chia sẻ"),
    players: language.pick(english.players(line.audiences), vietnamese.players(line.audiences)),
  }
}

fn kind_label(kind: Kind, language: Language) -> Text {
  language.pick(kind.label, vietnamese.kind_label(kind))
}

// While a component is unknown, not even a draft says that something isn't collected.
fn not_collected(subject: Subject, language: Language) -> List<Section> {
  labels = kinds_not_in(subject.flows).map(kind => kind_label(kind, language))
  if subject.stage == :incomplete or labels.is_empty() { return [] }
  [Section { heading: language.pick("Not collected", "Không thu thập"), text: labels.join(" · ") }]
}
