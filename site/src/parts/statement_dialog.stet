// Where the studio records what it has found out about a feature that the catalog doesn't know.
import icons { Icon }
import router
import widgets/dialog
import ../english
import ../rules/component { Feature }
import ../rules/practice { Kind, Purpose }
import ../rules/statement_form { Line, Refusal, Sharing, read_statement }
import ../rules/setup { Statement }
import ../studio

fn explain(refusal: Refusal) -> Text {
  match refusal {
    :source => "Say how you know this."
    :lines => "List at least one thing that it collects, or tick “It collects nothing”."
    :filled(number) => "Line {number} is filled in. Remove it, or untick “It collects nothing”."
    :choice(number) => "Line {number} needs its data, its purpose and whether it's shared."
    :company(number) => "Line {number} needs the name of the company that it's shared with."
    :country(number, known) => {
      verb = if known.is_abroad { "is" } else { "isn't" }
      "Line {number}'s company {verb} abroad: the catalog has {known.name} {english.country(known)}."
    }
  }
}

fn summarize(record: Statement) -> Text {
  if record.collects_nothing { return "It collects nothing" }
  record.practices.map(english.usage).join("; ")
}

fn explain_conflict(newer: Statement?) -> Text {
  change = newer.map(it => "changed this record to: {summarize(it)}")
  "Another tab has {change else "forgotten this record"}. Try again to go ahead anyway."
}

fn form_of(record: Statement?) -> (Text, List<Line>, Bool) {
  saved = record else return ("", [Line {}], false)
  (saved.source, saved.practices.map(Line.of), saved.collects_nothing)
}

pub view StatementDialog(feature: Feature, on.close) {
  live saved = studio.build.statement(feature)
  var source = form_of(@saved).0
  var lines = form_of(@saved).1
  var collects_nothing = form_of(@saved).2
  var problem: Text? = none

  // What the person has seen of the saved record, which another tab may change at any time.
  var shown: Statement? = @saved
  live is_edited = (@source, @lines, @collects_nothing) != form_of(@shown)

  task guard_edits {
    run while @is_edited

    await router.ask_before_leaving("Leave without saving this record?")
  }

  fn dismiss() {
    may_close = not @is_edited
      or await dialog.confirm(
        "Discard what you've typed?",
        accept: "Discard it",
        decline: "Keep editing",
        is_destructive: true,
      )

    if may_close { await on.close() }
  }

  fn replace(game_id: Int, statement: Statement?) -> Bool {
    topic = studio.build.topic(feature) else return false
    if studio.replace_statement(game_id, topic, @shown, statement) { return true }
    @shown = @saved
    @problem = explain_conflict(@saved)
    false
  }

  fn save() {
    statement = read_statement(@source, @lines, collects_nothing: @collects_nothing) catch refusal {
      @problem = explain(refusal)
      return
    }

    if replace(studio.open_id, statement) { on.close() }
  }

  fn forget() {
    // Another game may be open by the time that this is answered.
    game_id = copy studio.open_id
    is_confirmed = await dialog.confirm(
      "Forget this record?",
      detail: "Its behavior will be unknown again.",
      accept: "Forget it",
      is_destructive: true,
    )

    if is_confirmed and replace(game_id, none) { await on.close() }
  }

  <dialog.AlertDialog class="statement" aria-label="Record its behavior" on.close={await dismiss()}>
    <form on.submit={save()} on.input={@problem = none}>
      <h2>"What does {studio.names.in_full(feature)} collect?"</h2>
      <p class="muted">
        "List everything. Your answers will be checked against it, and it goes into the declaration."
      </p>
      <label>
        "How you know"
        <input
          value={edit @source}
          placeholder="The vendor's email of 6 January, or a code review"
        />
      </label>
      for index, _ in @lines key index {
        <LineFields
          number={index + 1}
          line={edit @lines[index]}
          on.remove={_ = @lines.remove(index)}
        />
      }
      <div>
        <button type="button" class="small" on.click={@lines.push(Line {})}>
          <Icon name={icons.plus}/>"Add a line"
        </button>
      </div>
      <label><input type="checkbox" checked={edit @collects_nothing}/>"It collects nothing"</label>
      if @problem is some(problem) { <p class="alert danger" role="alert">{problem}</p> }
      <footer>
        if @saved is not none {
          <button type="button" class="ghost" on.click={await forget()}>
            "Forget this record"
          </button>
        }
        <button type="button" on.click={on.close()}>"Cancel"</button>
        <button class="primary">"Save record"</button>
      </footer>
    </form>
  </dialog.AlertDialog>
}

view LineFields(number: Int, edit line: Line, on.remove) {
  <div class="line">
    <select aria-label="Data on line {number}" value={edit @line.kind}>
      <option value="">"Which data?"</option>
      for kind in Kind.all { <option value={kind.name}>{kind.label}</option> }
    </select>
    <select aria-label="Purpose on line {number}" value={edit @line.purpose}>
      <option value="">"What for?"</option>
      for purpose in Purpose.all { <option value={purpose.name}>{purpose.label}</option> }
    </select>
    <select aria-label="Sharing on line {number}" value={edit @line.sharing}>
      <option value="">"Is it shared?"</option>
      for sharing in Sharing.all { <option value={sharing.name}>{sharing.label}</option> }
    </select>
    <button
      type="button"
      class="ghost icon"
      aria-label="Remove line {number}"
      on.click={on.remove()}
    >
      <Icon name={icons.x}/>
    </button>
    if @line.sharing is some(:at_home | :abroad) {
      <input
        aria-label="Company on line {number}"
        placeholder="The company that gets it"
        value={edit @line.company}
      />
    }
  </div>
}
