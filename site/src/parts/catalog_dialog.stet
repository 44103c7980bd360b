// The catalog, to browse and add components from.
import icons { Icon }
import text_search
import widgets/dialog
import ../english
import ../rules/added { Added }
import ../rules/catalog { CatalogComponent, Category }
import ../rules/component { AddedFeature, Component }
import ../rules/practice { Kind }
import ../studio
import ./added_dialog { AddedDialog }
import ./chips { Emblem }
import ./delete_button { DeleteButton }

// All that a component is recorded as collecting, if every option is on.
fn possible_kinds(component: CatalogComponent) -> List<Kind> {
  practices = component.features().flat_map(feature => feature.catalog_record() else [])
  Kind.all.filter(kind => practices.any(it => it.kind == kind))
}

fn matches(component: CatalogComponent, search: Str) -> Bool {
  words = [component.label, component.summary, component.category.label]
  words.any(it => text_search.contains(it, search))
    or possible_kinds(component).any(it => text_search.contains(it.label, search))
}

fn matches_added(id: Int, added: Added, search: Str) -> Bool {
  features = studio.setup.features().filter(it => it.component() == :added(id))
  kinds = features.flat_map(it => studio.setup.practices(it)).map(it => it.kind)
  [added.name, added.category.label].any(it => text_search.contains(it, search))
    or kinds.any(it => text_search.contains(it.label, search))
}

// `on.add` says that the studio has added one of its own.
pub view CatalogDialog(on.add, on.close) {
  var search = ""
  var is_adding = false
  live found = CatalogComponent.all.filter(it => matches(it, @search.trim()))
  live found_added = studio.setup.added.filter((id, it) => matches_added(id, it, @search.trim()))

  <dialog.Sheet side={:right} class="catalog" aria-label="Catalog" on.close={on.close()}>
    <div class="stack">
      <div class="row">
        <h2>"Catalog"</h2>
        <button class="primary end" on.click={on.close()}>"Done"</button>
      </div>
      <input
        type="search"
        aria-label="Search the catalog"
        placeholder="Search by name, or by data such as “location”"
        autofocus
        value={edit @search}
      />
      <div>
        <button on.click={@is_adding = true}>
          <Icon name={icons.plus}/>"Add one that isn't listed"
        </button>
      </div>
      for category in Category.all if @found.any(it => it.category == category) {
        <h3 class="eyebrow">{category.label}</h3>
        <ul class="bare stack">
          for component in @found if component.category == category {
            <Entry component={component}/>
          }
        </ul>
      }
      if not @found_added.is_empty() {
        <h3 class="eyebrow">"Added to this game"</h3>
        <ul class="bare stack">
          for id, added in @found_added key id { <AddedEntry id={id} added={added}/> }
        </ul>
      } else if @found.is_empty() {
        <p class="empty">"Nothing in the catalog matches that."</p>
      }
    </div>
  </dialog.Sheet>
  if @is_adding {
    <AddedDialog on.save={on.add()} on.close={@is_adding = false}/>
  }
}

view Entry(component: CatalogComponent) {
  live kinds = possible_kinds(component).map(it => english.mid_sentence(it.label))

  <li class="entry" tabindex="-1">
    <Emblem category={component.category}/>
    <div>
      <strong>{component.label}</strong>
      <span>{component.summary}</span>
      if component.core.catalog_record() is none {
        <small class="warning">"Not on record. You'll have to say what it collects."</small>
      } else {
        <small class="muted">"Can collect {english.list(@kinds)}."</small>
        for option in component.features() if option.catalog_record() is none {
          <small class="warning">"Its option “{option.label}” isn't on record."</small>
        }
      }
    </div>
    <AddButton component={:catalog(component)}/>
  </li>
}

view AddedEntry(id: Int, added: Added) {
  <li class="entry" tabindex="-1">
    <Emblem category={added.category}/>
    <div>
      <strong>{added.name}</strong>
      <span>"{added.category.label} · Version {added.version}"</span>
    </div>
    if studio.setup.status(:added(id)) == :absent {
      <DeleteButton feature={AddedFeature { component: id }}/>
    }
    <AddButton component={:added(id)}/>
  </li>
}

view AddButton(component: Component) {
  if studio.setup.status(component) == :absent {
    <button
      class="small"
      aria-label="Add {studio.names.of(component)}"
      on.click={studio.set_status(studio.open_id, component, :on)}
    >
      <Icon name={icons.plus}/>"Add"
    </button>
  } else {
    <span class="badge success">"Added"</span>
  }
}
