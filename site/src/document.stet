// The words of a declaration. The screen and the downloaded file are both made from these.
import fields
import time
import ./english
import ./rules/country { is_in_wrong_country }
import ./rules/declaration { Disclosure, disclosures }
import ./rules/draft { Draft }
import ./rules/flow_queries { kinds_in, kinds_not_in }
import ./rules/flows { Flow }
import ./rules/practice { Kind, Partner, Practice }
import ./rules/questions { Question }
import ./rules/release { Release }
import ./rules/typed
import ./vietnamese

pub table Language | label: Str {
  en               | "English"
  vi               | "Tiếng Việt"
}

fn Language.pick(self, en: Str, vi: Str) -> Text {
  if self == :en { en } else { vi }
}

// A draft's stage says whether it has an unknown component.
pub type Stage = incomplete | draft | declared(time.Date)

pub data Subject { game: Text, version: Text, stage: Stage, flows: List<Flow> }

pub data Row { kind: Text, purpose: Text, partner: Text, players: Text }
pub Row is fields.Fields

pub data Section { heading: Text, text: Text }

pub data Document {
  title: Text,
  edition: Text,
  summary: Text,
  headings: Row,
  rows: List<Row>,
  sections: List<Section>,
}

// The row has the line's data, purpose, company and players, each in its own column.
pub spec fn gives(shown: Row, line: Disclosure, language: Language) -> Bool {
  Practice { kind, purpose, partner } = line.practice
  shown.partner == recipient(partner, language) and match language {
    :en => shown.kind == kind.label
      and shown.purpose == purpose.label
      and shown.players == english.players(line.audiences)
    :vi => shown.kind == vietnamese.kind_label(kind)
      and shown.purpose == vietnamese.purpose_label(purpose)
      and shown.players == vietnamese.players(line.audiences)
  }
}

spec fn denies_sharing(words: Str) -> Bool { words == "Not shared" or words == "Không chia sẻ" }

spec fn denies_all(sentence: Str) -> Bool {
  sentence == "This game collects no player data."
    or sentence == "Trò chơi này không thu thập dữ liệu người chơi."
}

spec fn is_denial(section: Section) -> Bool {
  section.heading == "Not collected" or section.heading == "Không thu thập"
}

pub fn Document.of(subject: Subject, language: Language) -> Document {
  // There's a row for each line of the declaration, and no other.
  spec lines = disclosures(subject.flows)
  claim result.rows.size == lines.size
  claim every at, line in lines { gives(result.rows[at], line, language) }

  // No row says "Not shared" of data that a company gets, whatever that company is called.
  claim every at, line in lines {
    denies_sharing(result.rows[at].partner) == (line.practice.partner is none)
  }

  // Nothing that has a flow is denied, and while a component is unknown, nothing at all is.
  claim denies_all(result.summary) == (subject.flows.is_empty() and subject.stage != :incomplete)
  spec absent = kinds_not_in(subject.flows).map(kind => kind_label(kind, language))
  claim result.sections.any(is_denial) == (subject.stage != :incomplete and not absent.is_empty())
  claim every section in result.sections {
    if is_denial(section) { section.text == absent.join(" · ") }
  }

  terms = Section {
    heading: language.pick("Terms", "Giải thích từ ngữ"),
    text: language.pick(english.terms, vietnamese.terms),
  }

  version = "{language.pick("Version", "Phiên bản")} {subject.version}"
  Document {
    title: language.pick("Privacy declaration", "Bản kê khai quyền riêng tư"),
    edition: "{version} · {status(subject.stage, language)}",
    summary: summary(subject, language),
    headings: headings(language),
    rows: disclosures(subject.flows).map(line => row(line, language)),
    sections: not_collected(subject, language) + [terms],
  }
}

spec fn is_marked_abroad(words: Str) -> Bool {
  words.contains("outside Vietnam") or words.contains("ngoài Việt Nam")
}

// In a new release, a company is marked as outside Vietnam exactly when the answers count it as
// abroad, whatever it's called.
pub proof fn marks_agree_with_answers(game: Str, draft: Draft, date: time.Date, line: Disclosure) {
  require Release.of(game, draft, date) is some(release) and disclosures(release.flows).has(line)

  spec is_counted = Question.leaves_vietnam.covers(line.practice, :vn_adult)
  claim if line.practice.partner is some(company) {
    is_marked_abroad(english.company(company)) == is_counted
      and is_marked_abroad(vietnamese.company(company)) == is_counted
  }

  prove not is_in_wrong_country(line.practice)
  if line.practice.partner is some(company) {
    prove company.is_abroad or not is_marked_abroad(company.name)

    // A company abroad gets its mark in both languages.
    prove (company.name + " (outside Vietnam)").contains("outside Vietnam")
    prove (company.name + " (ngoài Việt Nam)").contains("ngoài Việt Nam")
  }
}

fn status(stage: Stage, language: Language) -> Text {
  match stage {
    :declared(day) =>
      language.pick("Declared on {day}", "Kê khai ngày {day.day}/{day.month}/{day.year}")
    else => language.pick("Draft, not for publication", "Bản nháp, không dùng để công bố")
  }
}

fn summary(subject: Subject, language: Language) -> Text {
  claim denies_all(result) == (subject.flows.is_empty() and subject.stage != :incomplete)

  if subject.stage == :incomplete {
    return language.pick(
      "This list is incomplete, because a component's behavior is unknown.",
      "Danh sách này chưa đầy đủ vì có thành phần chưa rõ cách hoạt động.",
    )
  }

  collected = kinds_in(subject.flows).size
  shared = kinds_in(subject.flows.filter(it => it.practice.partner is not none)).size
  language.pick(english.totals(collected, shared), vietnamese.totals(collected, shared))
}

fn headings(language: Language) -> Row {
  Row {
    kind: language.pick("Data", "Dữ liệu"),
    purpose: language.pick("Why", "Mục đích"),
    partner: language.pick("Shared with", "Chia sẻ với"),
    players: language.pick("Collected from", "Thu thập từ"),
  }
}

fn row(line: Disclosure, language: Language) -> Row {
  claim gives(result, line, language)

  purpose = line.practice.purpose
  Row {
    kind: kind_label(line.practice.kind, language),
    purpose: language.pick(purpose.label, vietnamese.purpose_label(purpose)),
    partner: recipient(line.practice.partner, language),
    players: language.pick(english.players(line.audiences), vietnamese.players(line.audiences)),
  }
}

fn recipient(partner: Partner?, language: Language) -> Text {
  claim denies_sharing(result) == (partner is none)
  claim match (partner, language) {
    (none, :en) => result == "Not shared"
    (none, :vi) => result == "Không chia sẻ"
    (some(it), :en) =>
      result == english.company(it) or result == "A company named “{english.company(it)}”"
    (some(it), :vi) =>
      result == vietnamese.company(it) or result == "Công ty có tên “{vietnamese.company(it)}”"
  }

  company = partner else return not_shared(language)
  name = language.pick(english.company(company), vietnamese.company(company))

  // The studio types its own companies' names, and none may pass for a denial.
  if Language.all.any(it => typed.shows_words(name, not_shared(it))) {
    return language.pick("A company named “{name}”", "Công ty có tên “{name}”")
  }

  name
}

fn not_shared(language: Language) -> Text { language.pick("Not shared", "Không chia sẻ") }

fn kind_label(kind: Kind, language: Language) -> Text {
  claim if language == :en { result == kind.label } else { result == vietnamese.kind_label(kind) }

  language.pick(kind.label, vietnamese.kind_label(kind))
}

// While a component is unknown, not even a draft says that something isn't collected.
fn not_collected(subject: Subject, language: Language) -> List<Section> {
  labels = kinds_not_in(subject.flows).map(kind => kind_label(kind, language))
  if subject.stage == :incomplete or labels.is_empty() { return [] }
  [Section { heading: language.pick("Not collected", "Không thu thập"), text: labels.join(" · ") }]
}
