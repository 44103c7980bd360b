// Says which component or feature is meant: one of the catalog's, or one that the studio has added.
// An added one goes by an id within its game, so that it stays the same under any name.
import json { Json }
import ./catalog { CatalogComponent, CatalogFeature }
import ./practice { Practice }

pub type Component = catalog(CatalogComponent) | added(Int)

// A part of a component that's switched on audience by audience: its core, or an option.
pub type Feature = catalog(CatalogFeature) | added(AddedFeature)

// With no option, it's the component's core.
pub data AddedFeature { component: Int, option: Int? = none }

pub Component is Json { tag = :untagged }
pub Feature is Json { tag = :untagged }

// A component's core is what it does before any of its options is turned on.
pub fn Component.core(self) -> Feature {
  claim result.component() == self

  match self {
    :catalog(listed) => :catalog(listed.core)
    :added(id) => :added(AddedFeature { component: id })
  }
}

pub fn Feature.component(self) -> Component {
  match self {
    :catalog(listed) => :catalog(listed.component)
    :added(own) => :added(own.component)
  }
}

pub fn Feature.is_core(self) -> Bool { @component().core() == self }

// What the catalog records it as doing.
pub fn Feature.catalog_record(self) -> List<Practice>? {
  claim if self is :catalog(listed) { result == listed.catalog_record() } else { result is none }

  :catalog(listed) = self else return none
  listed.catalog_record()
}

// Each of them once: the catalog's first, and then the studio's in the order of adding.
pub fn in_order(components: [Component]) -> List<Component> {
  claim every component: Component { result.has(component) == components.has(component) }

  Set.of(components).keys().sorted_by(component => match component {
    :catalog(listed) => (0, Int(listed))
    :added(id) => (1, id)
  })
}

// Stands for it in an address or in markup.
pub fn Component.slug(self) -> Text { @core().slug() }

pub fn Feature.slug(self) -> Text {
  match self {
    :catalog(listed) => listed.name
    :added(own) => "added-{own.component}{own.option.map(it => "-{it}") else ""}"
  }
}
