// Says what's wrong with an answer, and leads to the components that are behind it.
import icons { Icon }
import widgets/toasts
import ../english
import ../rules/audience { Audience }
import ../rules/component { Feature }
import ../rules/flows { Flow }
import ../rules/names { Names }
import ../rules/questions { Question }
import ../rules/setup { Setup }
import ../studio

action turn_off(feature: Feature, audiences: List<Audience>) {
  overlap if running

  game_id = copy studio.open_id
  notice = "{studio.names.label(feature)} is now off {english.for_players(audiences)}."
  studio.switch(game_id, feature, audiences, false)
  if await toasts.show_with_button(notice, "Undo") {
    studio.switch(game_id, feature, audiences, true)
  }
}

pub view Trace(evidence: List<Flow>) {
  <ul class="bare trace">
    for feature in studio.setup.features()
        if evidence.any(it => it.feature == feature)
        key feature.slug() {
      <Cause feature={feature} flows={evidence.filter(it => it.feature == feature)}/>
    }
  </ul>
}

view Cause(feature: Feature, flows: List<Flow>) {
  live audiences = Audience.all.filter(audience => flows.any(it => it.audiences.has(audience)))

  <li class="cause">
    <Icon name={icons.corner_down_right}/>
    <div>
      <a href="/components?open={feature.component().slug()}">{studio.names.in_full(feature)}</a>
      for index, flow in flows key index { <span>{english.usage(flow.practice)}</span> }
      <small class="muted">{english.players(@audiences)}</small>
    </div>
    <button class="small" on.click={turn_off(feature, @audiences)}>
      "Turn off for these players"
    </button>
  </li>
}

// For a Yes that no component supports.
pub view NoSource(question: Question) {
  live former = studio.current.former_sources(question)
  live names = Names(studio.setup, older: studio.current.releases.last()?.setup else Setup())

  <p class="no-source">
    if not @former.is_empty() {
      "It was true with {english.components(@former, @names)}, but isn't any more. "
    }
    "Answer No, or if the game does this by itself, add “Our own code” in "
    <a href="/components">"Components"</a>
    " and record it there."
    if not studio.unknowns.is_empty() {
      " An unknown component may also account for it, once it's recorded."
    }
  </p>
}
