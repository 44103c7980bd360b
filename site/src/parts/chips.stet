// The small marks that stand for a component.
import icons { Drawing, Icon }
import ../rules/catalog { Category }
import ../rules/component { Component }
import ../studio

table icon_of(category: Category) -> Drawing {
  :advertising => icons.megaphone
  :analytics   => icons.chart_line
  :sign_in     => icons.key_round
  :other       => icons.puzzle
  :studio      => icons.gamepad_2
}

pub view Emblem(category: Category) {
  <span class="emblem" data-category={category}><Icon name={icon_of(category)}/></span>
}

pub view ComponentChip(component: Component) {
  <span class="tag" data-category={studio.setup.category(component)}>
    {studio.names.of(component)}
  </span>
}
