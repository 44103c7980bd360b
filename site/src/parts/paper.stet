// A declaration, laid out as a sheet of paper with a seal.
import icons { Icon }
import extra/data_table { Query }
import ../document { Document, Language, Row, Subject }

pub view Paper(subject: Subject, language: Language) {
  live text = Document.of(subject, language)
  live is_declared = subject.stage is :declared(_)

  <article class="paper" lang={language.name}>
    <header>
      <div>
        <p class="eyebrow">{@text.title}</p>
        <h2>{subject.game}</h2>
        <p class="edition muted">{@text.edition}</p>
      </div>
      <div class="seal" class.declared={@is_declared} aria-hidden="true">
        <span>
          if @is_declared { "Declared" } else { "Draft" }
        </span>
        <Icon name={if @is_declared { icons.shield_check } else { icons.pencil }}/>
        <span>
          if @is_declared { "Đã kê khai" } else { "Bản nháp" }
        </span>
      </div>
    </header>
    <p class="summary">{@text.summary}</p>
    if not @text.rows.is_empty() {
      <Rows label={@text.title} headings={@text.headings} rows={@text.rows}/>
    }
    for section in @text.sections key section.heading {
      <div class="section">
        <h3 class="eyebrow">{section.heading}</h3>
        <p>{section.text}</p>
      </div>
    }
  </article>
}

view Rows(label: Str, headings: Row, rows: List<Row>) {
  live columns = [
    data_table.column("kind", headings.kind, sortable: false),
    data_table.column("purpose", headings.purpose, sortable: false),
    data_table.column("partner", headings.partner, sortable: false, cell_class: "wrap"),
    data_table.column("players", headings.players, sortable: false, cell_class: "wrap"),
  ]

  // A declaration is read whole, so its one page holds every row.
  live whole = Query { page_size: rows.size }
  live table =
    data_table.table(rows, row => "{row.kind}/{row.purpose}/{row.partner}", @columns, @whole)

  <data_table.Table table={@table} label={label}/>
}
