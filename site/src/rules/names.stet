// What components and features are called. The studio's own can be renamed, so that depends on
// which draft or release is speaking.
import ./component { AddedFeature, Component, Feature }
import ./setup { Setup }

pub type Names { labels: Map<AddedFeature, Text> }

// Each has its name in `setup`, or in `older` if it has since been deleted.
pub fn Names.new(setup: Setup, older: Setup = Setup()) -> Names {
  var labels = Map<AddedFeature, Text>()
  for side in [older.added, setup.added] {
    for component, added in side {
      labels[AddedFeature { component }] = added.name
      for option, name in added.options { labels[AddedFeature { component, option }] = name }
    }
  }

  Names { labels }
}

pub fn Names.of(self, component: Component) -> Text {
  :catalog(listed) = component else return @label(component.core())
  listed.label
}

// What a feature is called on its component's card.
pub fn Names.label(self, feature: Feature) -> Text {
  match feature {
    :catalog(listed) => listed.label
    :added(own) => @labels[own]
  }
}

pub fn Names.in_full(self, feature: Feature) -> Text {
  if feature.is_core() { return @of(feature.component()) }
  "{@of(feature.component())} › {@label(feature)}"
}
