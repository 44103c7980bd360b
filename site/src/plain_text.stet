// A release's declaration, changes and answers as text to copy or download.
import ./change_log { Group }
import ./document { Document, Language, Row, Section, Subject, gives }
import ./english
import ./rules/declaration { disclosures }
import ./rules/questions { Question }

pub fn of_document(text: Document, game: Str) -> Text {
  claim every row in text.rows { result.contains(of_row(row, text.headings)) }
  claim every section in text.sections { result.contains(of_section(section)) }
  claim result.contains(text.summary)

  opening: List<Text> = ["{text.title}: {game}\n{text.edition}", text.summary]
  rows = text.rows.map(row => of_row(row, text.headings))
  paragraphs(opening + rows + text.sections.map(of_section))
}

// Every line of the declaration reaches the exported text, with its company and its players.
pub proof fn every_line_is_exported(subject: Subject, language: Language) {
  spec text = Document.of(subject, language)
  claim every at, line in disclosures(subject.flows) {
    gives(text.rows[at], line, language)
      and of_document(text, subject.game).contains(of_row(text.rows[at], text.headings))
  }
}

fn of_section(section: Section) -> Text {
  claim result.starts_with(section.heading) and result.ends_with(section.text)

  "{section.heading}\n  {section.text}"
}

fn of_row(row: Row, headings: Row) -> Text {
  claim result.starts_with("{row.kind}\n")
  claim result.contains("{headings.purpose}: {row.purpose}\n")
  claim result.contains("{headings.partner}: {row.partner}\n")
  claim result.ends_with("{headings.players}: {row.players}")

  """
    {row.kind}
      {headings.purpose}: {row.purpose}
      {headings.partner}: {row.partner}
      {headings.players}: {row.players}
    """
}

pub fn of_changes(title: Str, remark: Text?, groups: [Group]) -> Text {
  var parts: List<Text> = [title]
  if remark is some(text) { parts.push(text) }
  for group in groups {
    lines = group.entries.map(it => "  {it.mark.sign} {it.text}\n    {it.note}")
    parts.push("{group.heading}\n{lines.join("\n")}")
  }

  paragraphs(parts)
}

pub fn of_answers(title: Str, answers: [(Question, Bool)]) -> Text {
  claim every (question, is_yes) in answers {
    result.contains("{english.ask(question)} {if is_yes { "Yes" } else { "No" }}")
  }

  lines = answers.map(((question, is_yes)) => "{english.ask(question)} {english.yes_or_no(is_yes)}")
  paragraphs([title, lines.join("\n")])
}

fn paragraphs(parts: [Text]) -> Text {
  claim every part in parts { result.contains(part) }

  parts.join("\n\n") + "\n"
}
