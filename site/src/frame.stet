// What surrounds every screen.
import icons { Drawing, Icon }
import router
import widgets/dialog
import widgets/toasts
import ./parts/game_menu { GameMenu, NoGames }
import ./parts/storage_trouble { StorageTrouble }
import ./studio

pub view Frame(children: view()) {
  <div class="shell side">
    <header>
      <a class="brand" href="/"><Icon name={icons.stamp}/>"Game Privacy Declaration"</a>
      <nav>
        <Step to="/" label="Overview" icon={icons.waypoints}/>
        <Step
          to="/components"
          label="Components"
          icon={icons.blocks}
          problems={studio.unknowns.size + studio.wrong_country_features.size}
        />
        <Step
          to="/questionnaire"
          label="Questionnaire"
          icon={icons.list_checks}
          problems={studio.findings.count(it => it.verdict is not :agrees | :waiting)}
        />
        <Step to="/declaration" label="Declaration" icon={icons.file_text}/>
        <Step to="/releases" label="Releases" icon={icons.archive}/>
      </nav>
      <GameMenu/>
    </header>
    // A half-filled form or a refusal must never carry over to another game.
    <main class="flow" key={studio.open_id}>
      <StorageTrouble/>
      if studio.games.is_empty() { <NoGames/> } else { children() }
    </main>
    <dialog.ConfirmDialog/>
    <toasts.ToastList/>
  </div>
}

view Step(to: Href, label: Str, icon: Drawing, problems: Int = 0) {
  live is_here = "/{router.segments().first() else ""}" == "{to}"

  <a href={to} aria-current={if @is_here { "page" }}>
    <Icon name={icon}/>
    {label}
    if problems > 0 {
      <span class="count">" {problems}" <span class="sr-only">" to settle"</span></span>
    }
  </a>
}

// A screen's title. Its children are the screen's buttons.
pub view Heading(title: Str, lead: Str, children: view()) {
  <title>"{title} · {studio.current.name}"</title>
  <header>
    <hgroup>
      <p class="eyebrow">"{studio.current.name} · draft {studio.current.draft.version}"</p>
      <h1>{title}</h1>
      <p>{lead}</p>
    </hgroup>
    children()
  </header>
}

pub view NextStep(to: Href, label: Str) {
  <div class="row">
    <a class="button end" href={to}>"Next: {label}" <Icon name={icons.arrow_right}/></a>
  </div>
}
