// The catalog, to browse and add components from.
import icons { Icon }
import text_search
import widgets/dialog
import ../english
import ../rules/catalog { CatalogComponent, Category }
import ../rules/practice { Kind }
import ../studio
import ./chips { Emblem }

// All that a component is recorded as collecting, if every option is on.
fn possible_kinds(component: CatalogComponent) -> List<Kind> {
  practices = component.features().flat_map(feature => feature.record() else [])
  Kind.all.filter(kind => practices.any(it => it.kind == kind))
}

fn matches(component: CatalogComponent, search: Str) -> Bool {
  words = [component.label, component.summary, component.category.label]
  words.any(it => text_search.contains(it, search))
    or possible_kinds(component).any(it => text_search.contains(it.label, search))
}

pub view CatalogDialog(on.close) {
  var search = ""
  live found = CatalogComponent.all.filter(it => matches(it, @search.trim()))

  <dialog.Sheet side={:right} class="catalog" aria-label="Catalog" on.close={on.close()}>
    <div class="stack">
      <div class="row">
        <h2>"Catalog"</h2>
        <button class="primary end" on.click={on.close()}>"Done"</button>
      </div>
      <input
        type="search"
        aria-label="Search the catalog"
        placeholder="Search by name, or by data such as “location”"
        autofocus
        value={edit @search}
      />
      for category in Category.all if @found.any(it => it.category == category) {
        <h3 class="eyebrow">{category.label}</h3>
        <ul class="bare stack">
          for component in @found if component.category == category {
            <Entry component={component}/>
          }
        </ul>
      }
      if @found.is_empty() { <p class="empty">"Nothing in the catalog matches that."</p> }
    </div>
  </dialog.Sheet>
}

view Entry(component: CatalogComponent) {
  live kinds = possible_kinds(component).map(it => english.mid_sentence(it.label))

  <li class="entry" tabindex="-1">
    <Emblem category={component.category}/>
    <div>
      <strong>{component.label}</strong>
      <span>{component.summary}</span>
      if component.core.record() is none {
        <small class="warning">"Not on record. You'll have to say what it collects."</small>
      } else {
        <small class="muted">"Can collect {english.list(@kinds)}."</small>
        for option in component.features() if option.record() is none {
          <small class="warning">"Its option “{option.label}” isn't on record."</small>
        }
      }
    </div>
    if studio.build.status(:catalog(component)) == :absent {
      <button
        class="small"
        aria-label="Add {component.label}"
        on.click={studio.set_status(studio.open_id, :catalog(component), :on)}
      >
        <Icon name={icons.plus}/>"Add"
      </button>
    } else {
      <span class="badge success">"Added"</span>
    }
  </li>
}
