// Where the studio describes a component that the catalog lacks.
import icons { Icon }
import widgets/dialog
import ../rules/added { Added, Edits, Problem }
import ../rules/catalog { Category }
import ../studio

fn explain(problem: Problem) -> Text {
  match problem {
    :blank_name => "Give it a name."
    :taken_name(other) => "There's already a component named “{other}” under “Add components”."
    :blank_version => "Give it a version."
    :blank_option(number) => "Option {number} needs a name."
    :repeated_option(first, second) => "Options {first} and {second} have the same name."
  }
}

// With no id, it adds a new one.
pub view AddedDialog(id: Int? = none, on.save, on.close) {
  var edits = Edits {}
  var problem: Problem? = none
  live saved = if id is some(own) { studio.setup.added[own] } else { Added {} }

  fn save() {
    @problem = match id {
      some(own) => studio.revise_component(own, @edits)
      none => studio.add_component(@edits)
    }

    if @problem is none { on.save() }
  }

  <dialog.AlertDialog class="added" aria-label="Describe the component" on.close={on.close()}>
    <form on.submit={save()} on.input={@problem = none}>
      <h2>
        if id is none { "Add one that isn't listed" } else { "Update or edit {@saved.name}" }
      </h2>
      <label>
        "Name"
        <input autofocus value={@edits.name else @saved.name} on.input={@edits.name = value}/>
      </label>
      <label>
        "Version"
        <input value={@edits.version else @saved.version} on.input={@edits.version = value}/>
      </label>
      <small class="muted">"A record speaks for one version, so each version needs its own."</small>
      <label>
        "Category"
        <select value={@edits.category else @saved.category} on.change={@edits.category = value}>
          for category in Category.all if category != :studio {
            <option value={category.name}>{category.label}</option>
          }
        </select>
      </label>
      <fieldset>
        <legend>"Options"</legend>
        <small class="muted">
          "Each has its own players and its own record. Once saved, it can be deleted on the card."
        </small>
        for index, option in @saved.options.keys() key option {
          <input
            aria-label="Name of option {index + 1}"
            value={@edits.renamed.get(option) else @saved.options[option]}
            on.input={@edits.renamed[option] = value}
          />
        }
        for index, _ in @edits.new_options key index {
          number = @saved.options.size + index + 1
          <div class="option">
            <input aria-label="Name of option {number}" value={edit @edits.new_options[index]}/>
            <button
              type="button"
              class="ghost icon"
              aria-label="Remove option {number}"
              on.click={_ = @edits.new_options.remove(index)}
            >
              <Icon name={icons.x}/>
            </button>
          </div>
        }
        <div>
          <button type="button" class="small" on.click={@edits.new_options.push("")}>
            <Icon name={icons.plus}/>"Add an option"
          </button>
        </div>
      </fieldset>
      if @problem is some(problem) {
        <p class="alert danger" role="alert">{explain(problem)}</p>
      }
      <footer>
        <button type="button" on.click={on.close()}>"Cancel"</button>
        <button class="primary">"Save component"</button>
      </footer>
    </form>
  </dialog.AlertDialog>
}
