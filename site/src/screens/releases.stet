// The declarations that have been finished. The latest is shown unless another is picked.
import locale
import widgets/dialog
import ../document { Subject }
import ../english
import ../frame { Frame, Heading }
import ../parts/dossier { Dossier }
import ../rules/flows { Flow }
import ../rules/names { Names }
import ../rules/release { Release }
import ../studio

action withdraw(shown: Release) {
  skip if running

  game_id = copy studio.open_id
  detail = "Its declaration is deleted, and the draft takes its version. The draft's components and answers stay as they are."
  if await dialog.confirm(
    "Withdraw {shown.version}?",
    detail: detail,
    accept: "Withdraw it",
    is_destructive: true,
  ) {
    studio.withdraw(game_id, shown)
  }
}

view Releases(edit version: Text = "") at "/releases" in Frame {
  live releases = studio.current.releases
  live position = @releases.find_where(it => it.version == @version) else (@releases.size - 1)
  live previous = @releases.get(@position - 1)

  <Heading
    title="Releases"
    lead="A finished declaration stays as it is, whatever happens to the draft."
  />
  if @releases.get(@position) is some(shown) {
    <div class="versions" role="group" aria-label="Versions">
      for index, release in reverse @releases key release.version {
        <button
          class="plain"
          aria-pressed={index == @position}
          on.click={@version = release.version}
        >
          <strong>{release.version}</strong>
          <small>{locale.date(release.date)}</small>
        </button>
      }
    </div>
    <Omissions flows={shown.omissions()} names={Names(shown.setup)}/>
    subject = Subject {
      game: shown.game_name,
      version: shown.version,
      stage: :declared(shown.date),
      flows: shown.flows,
    }
    <Dossier
      subject={subject}
      setup={shown.setup}
      answers={shown.listed_answers()}
      previous={@previous}
    />
    if @position == @releases.size - 1 {
      <div class="row withdrawal">
        <span class="muted">"Finished by mistake?"</span>
        <button class="small" on.click={withdraw(shown)}>"Withdraw {shown.version}"</button>
      </div>
    }
  } else {
    <div class="empty">
      <p>"Nothing has been declared for this game yet."</p>
      <a class="button" href="/declaration">"See the draft"</a>
    </div>
  }
}

view Omissions(flows: List<Flow>, names: Names) {
  if flows.is_empty() { return }

  <div class="alert warning omissions" role="alert">
    <p>
      <strong>"Check this declaration before you publish it. "</strong>
      "The catalog has changed since it was finished, or its file was edited. It leaves out:"
    </p>
    <ul>
      for index, flow in flows key index {
        <li>
          "{names.in_full(flow.feature)}: {english.usage(flow.practice)}, "
          {english.for_players(flow.audiences)}
        </li>
      }
    </ul>
  </div>
}
