// Where the studio records what it has found out about a feature that the catalog doesn't know.
import icons { Icon }
import router
import widgets/dialog
import ../english
import ../rules/component { Feature }
import ../rules/practice { Kind, Purpose }
import ../rules/record_form { Form, Line, Refusal, Sharing }
import ../rules/setup { Precedent, Record, RecordKey }
import ../studio

fn explain(refusal: Refusal) -> Text {
  match refusal {
    :source => "Say how you know this."
    :lines => "List at least one thing that it collects, or tick “It collects nothing”."
    :filled(number) => "Line {number} is filled in. Remove it, or untick “It collects nothing”."
    :choice(number) => "Line {number} needs its data, its purpose and whether it's shared."
    :company(number) => "Line {number} needs the name of the company that it's shared with."
    :marked(number) =>
      "Leave “outside Vietnam” and “ngoài Việt Nam” out of line {number}'s company. "
        + "The declaration adds them if it's shared abroad."
    :country(number, known) => {
      verb = if known.is_abroad { "is" } else { "isn't" }
      "Line {number}'s company {verb} abroad: the catalog has {known.name} {english.country(known)}."
    }
  }
}

// A feature's version and its record at one moment, since another tab can change either.
data Snapshot { key: RecordKey?, record: Record? }

fn explain_conflict(shown: Snapshot, saved: Snapshot) -> Text {
  lines = saved.record.map(it => english.behavior(it.practices, it.collects_nothing).join("; "))
  if saved.key != shown.key and saved.key?.version() is some(version) {
    recorded = lines.map(it => " Its record has: {it}.") else ""
    return "Another tab has changed the version, which is now {version}.{recorded} "
      + "Try again to go ahead for {version}."
  }

  change = lines.map(it => "changed this record to: {it}") else "forgotten this record"
  "Another tab has {change}. Try again to go ahead anyway."
}

fn explain_precedent(precedent: Precedent) -> Text {
  if precedent.practices.is_empty() {
    return "Version {precedent.version} was recorded as collecting nothing, which doesn't carry over."
  }

  "These lines are from version {precedent.version}. Check them, since nothing counts until you save."
}

pub view RecordDialog(feature: Feature, on.close) {
  live saved = Snapshot {
    key: studio.setup.record_key(feature),
    record: studio.setup.studio_record(feature),
  }

  // What the person has seen, which is all that they may replace.
  var shown: Snapshot = @saved
  var precedent: Precedent? = if @saved.record is none {
    studio.setup.precedent(feature)
  } else {
    none
  }

  var form = Form.of(@saved.record, @precedent)
  var problem: Text? = none
  live in_version = @shown.key?.version().map(it => " in version {it}") else ""
  live is_edited = @form != Form.of(@shown.record, @precedent)

  task guard_edits {
    run while @is_edited

    await router.ask_before_leaving("Leave without saving this record?")
  }

  fn dismiss() {
    may_close = not @is_edited
      or await dialog.confirm(
        "Discard what you've typed?",
        accept: "Discard it",
        decline: "Keep editing",
        is_destructive: true,
      )

    if may_close { await on.close() }
  }

  fn replace(game_id: Int, record: Record?) -> Bool {
    key = @shown.key else return false
    if studio.replace_record(game_id, key, @shown.record, record) { return true }

    @problem = explain_conflict(@shown, @saved)
    @shown = @saved
    false
  }

  fn save() {
    record = @form.read() catch refusal {
      @problem = explain(refusal)
      return
    }

    if replace(studio.open_id, record) { on.close() }
  }

  fn forget() {
    // Another game may be open by the time that this is answered.
    game_id = copy studio.open_id
    is_confirmed = await dialog.confirm(
      "Forget this record?",
      detail: "Its behavior{@in_version} will be unknown again.",
      accept: "Forget it",
      is_destructive: true,
    )

    if is_confirmed and replace(game_id, none) { await on.close() }
  }

  <dialog.AlertDialog
    class="record-dialog"
    aria-label="Record its behavior"
    on.close={await dismiss()}
  >
    <form on.submit={save()} on.input={@problem = none}>
      <h2>"What does {studio.names.in_full(feature)} collect{@in_version}?"</h2>
      <p class="muted">
        "List everything. Your answers will be checked against it, and it goes into the declaration."
      </p>
      <label>
        "How you know"
        <input
          value={edit @form.source}
          placeholder="The vendor's email of 6 January, or a code review"
        />
      </label>
      if @precedent is some(precedent) {
        <p class="alert warning precedent">{explain_precedent(precedent)}</p>
      }
      for index, _ in @form.lines key index {
        <LineFields
          number={index + 1}
          line={edit @form.lines[index]}
          on.remove={_ = @form.lines.remove(index)}
        />
      }
      <div>
        <button type="button" class="small" on.click={@form.lines.push(Line {})}>
          <Icon name={icons.plus}/>"Add a line"
        </button>
      </div>
      <label>
        <input type="checkbox" checked={edit @form.collects_nothing}/>"It collects nothing"
      </label>
      if @problem is some(problem) { <p class="alert danger" role="alert">{problem}</p> }
      <footer>
        if @saved.record is not none {
          <button type="button" class="ghost" on.click={await forget()}>
            "Forget this record"
          </button>
        }
        <button type="button" on.click={on.close()}>"Cancel"</button>
        <button class="primary">"Save record"</button>
      </footer>
    </form>
  </dialog.AlertDialog>
}

view LineFields(number: Int, edit line: Line, on.remove) {
  <div class="line">
    <select aria-label="Data on line {number}" value={edit @line.kind}>
      <option value="">"Which data?"</option>
      for kind in Kind.all { <option value={kind.name}>{kind.label}</option> }
    </select>
    <select aria-label="Purpose on line {number}" value={edit @line.purpose}>
      <option value="">"What for?"</option>
      for purpose in Purpose.all { <option value={purpose.name}>{purpose.label}</option> }
    </select>
    <select aria-label="Sharing on line {number}" value={edit @line.sharing}>
      <option value="">"Is it shared?"</option>
      for sharing in Sharing.all { <option value={sharing.name}>{sharing.label}</option> }
    </select>
    <button
      type="button"
      class="ghost icon"
      aria-label="Remove line {number}"
      on.click={on.remove()}
    >
      <Icon name={icons.x}/>
    </button>
    if @line.sharing is some(:at_home | :abroad) {
      <input
        aria-label="Company on line {number}"
        placeholder="The company that gets it"
        value={edit @line.company}
      />
    }
  </div>
}
