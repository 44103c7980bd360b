// A release's declaration, changes and answers as text to copy or download.
import ./change_log { Group }
import ./document { Document, Row }
import ./english
import ./rules/questions { Question }

pub fn of_document(text: Document, game: Str) -> Text {
  opening: List<Text> = ["{text.title}: {game}\n{text.edition}", text.summary]
  rows = text.rows.map(row => of_row(row, text.headings))
  paragraphs(opening + rows + text.sections.map(it => "{it.heading}\n  {it.text}"))
}

fn of_row(row: Row, headings: Row) -> Text {
  """
    {row.kind}
      {headings.purpose}: {row.purpose}
      {headings.partner}: {row.partner}
      {headings.players}: {row.players}
    """
}

pub fn of_changes(title: Str, remark: Text?, groups: [Group]) -> Text {
  var parts: List<Text> = [title]
  if remark is some(text) { parts.push(text) }
  for group in groups {
    lines = group.entries.map(it => "  {it.mark.sign} {it.text}\n    {it.note}")
    parts.push("{group.heading}\n{lines.join("\n")}")
  }

  paragraphs(parts)
}

pub fn of_answers(title: Str, answers: [(Question, Bool)]) -> Text {
  lines = answers.map(((question, is_yes)) => "{english.ask(question)} {english.yes_or_no(is_yes)}")
  paragraphs([title, lines.join("\n")])
}

fn paragraphs(parts: [Text]) -> Text { parts.join("\n\n") + "\n" }
