// The draft of the declaration, and the button that finishes it.
import icons { Icon }
import router
import ../document { Subject }
import ../frame { Frame, Heading }
import ../parts/blockers { Readiness }
import ../parts/dossier { Dossier }
import ../studio

view Declaration() at "/declaration" in Frame {
  live subject = Subject {
    game: studio.current.name,
    version: studio.current.draft.version,
    stage: if studio.unknowns.is_empty() { :draft } else { :incomplete },
    flows: studio.data_flows,
  }

  <Heading
    title="Declaration"
    lead="Derived from the components. Finish it to get a copy that you can publish."
  />
  <Readiness>
    if not blockers.summary.is_empty() { <a href="/#to-settle">"See what to settle"</a> }
    <FinishForm/>
  </Readiness>
  <Dossier subject={@subject} setup={studio.setup} previous={studio.current.releases.last()}/>
}

view FinishForm() {
  <form class="finish" on.submit={if studio.finish() { router.push("/releases") }}>
    <label>
      "Version"
      <input value={studio.current.draft.version} on.input={studio.set_version(value)}/>
    </label>
    <button class="primary" disabled={not studio.current.can_finish()}>
      <Icon name={icons.stamp}/>"Finish declaration"
    </button>
    match studio.current.version_problem() {
      some(:blank) => <small role="alert">"Give this release a version."</small>
      some(:taken) => <small role="alert">"That version has already been declared."</small>
      none => {}
    }
  </form>
}
