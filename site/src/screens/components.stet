// Where the producer lists the game's components, and sets who gets each of their features.
import icons { Icon }
import widgets/toasts
import ../english
import ../frame { Frame, Heading, NextStep }
import ../parts/catalog_dialog { CatalogDialog }
import ../parts/chips { ComponentChip }
import ../parts/component_card { ComponentCard }
import ../rules/component { Component }
import ../rules/flow_queries { components_in, kinds_in, of_kind }
import ../rules/questions { Question }
import ../studio

action remove(component: Component) {
  overlap if running

  // Another game may be open by the time that Undo is pressed.
  (game_id, status) = (studio.open_id, studio.setup.status(component))
  studio.set_status(game_id, component, :absent)
  if await toasts.show_with_button("Removed {studio.names.of(component)}.", "Undo") {
    studio.set_status(game_id, component, status)
  }
}

view Components(edit open: Text? = none) at "/components" in Frame {
  var is_browsing = false

  task show_open_card {
    restart on @open

    if @open is some(slug) { Window.scroll_into_view("component-{slug}") }
  }

  // It's unknown, so its card is where the work goes on.
  fn show_newest() {
    @is_browsing = false
    @open = studio.setup.listed().last()?.slug()
  }

  <Heading title="Components" lead="List what's in the build, and set who gets each part of it.">
    <button class="primary" on.click={@is_browsing = true}>
      <Icon name={icons.plus}/>"Add components"
    </button>
  </Heading>
  if @is_browsing {
    <CatalogDialog on.add={show_newest()} on.close={@is_browsing = false}/>
  }
  <div class="beside">
    <ul class="bare cards" tabindex="-1" aria-label="Components in the build">
      for component in studio.setup.listed() key component.slug() {
        <ComponentCard
          component={component}
          is_open={@open == component.slug()}
          on.toggle={@open = if @open == component.slug() { none } else { component.slug() }}
          on.remove={remove(component)}
        />
      }
      if studio.setup.listed().is_empty() {
        <li class="empty">
          "No components yet. Add each advertising, analytics and sign-in component that the game ships with."
        </li>
      }
    </ul>
    <Collected/>
  </div>
  <NextStep to="/questionnaire" label="the questionnaire"/>
}

view Collected() {
  <aside class="card">
    <h2>"What this collects"</h2>
    <ul class="bare">
      for kind in kinds_in(studio.data_flows) {
        <li class="kind" data-kind={kind}>
          <strong>{kind.label}</strong>
          if Question.shares(kind).true_answer(studio.data_flows) {
            <span class="eyebrow">"Shared"</span>
          }
          <div class="sources">
            for component in components_in(of_kind(studio.data_flows, kind)) key component.slug() {
              <ComponentChip component={component}/>
            }
          </div>
        </li>
      }
    </ul>
    if studio.data_flows.is_empty() { <p class="muted">"Nothing is recorded as collected."</p> }
    for feature in studio.unknowns key feature.slug() {
      <p class="gap">"Not known yet: {studio.names.in_full(feature)}"</p>
    }
  </aside>
}
