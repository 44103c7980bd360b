// Switches among the studio's games, and adds, renames and deletes them.
import icons { Icon }
import router
import unicode
import widgets/dialog
import widgets/menus
import ../rules/game { Game }
import ../rules/typed
import ../sample { sample_game }
import ../studio
import ./backup { RestoreDialog, save_backup }

action ask_to_delete(id: Int, label: Text) {
  skip if running

  detail = "Its draft and all of its declarations are deleted from this browser."
  if await dialog.confirm(
    "Delete {label}?",
    detail: detail,
    accept: "Delete it",
    is_destructive: true,
  ) {
    studio.delete_game(id)
  }
}

pub view GameMenu() {
  var is_adding = false
  var is_restoring = false
  var renamed_id: Int? = none

  <div class="game-menu">
    <menus.Menu aria-label="Games" class="opener">
      view label() {
        <Icon name={icons.gamepad_2}/>
        <span class="label">
          if studio.open_label is some(open_label) {
            // A long name is cut short, but never its number.
            <span class="name">{studio.current.name}</span>
            {open_label[studio.current.name.size..]}
          } else {
            "Games"
          }
        </span>
        <Icon name={icons.chevrons_up_down}/>
      }
      for at, id in studio.games.keys() key id {
        <menus.RadioItem checked={id == studio.open_id} on.click={studio.open_game(id)}>
          <span class="entry">{studio.labels[at]}</span>
        </menus.RadioItem>
      }
      <hr/>
      <menus.MenuItem on.click={@is_adding = true}>"New game…"</menus.MenuItem>
      <menus.MenuItem on.click={@is_restoring = true}>"Open a backup…"</menus.MenuItem>
      if studio.open_label is some(open_label) {
        <hr/>
        <menus.MenuItem on.click={save_backup()}>"Save a backup of this game"</menus.MenuItem>
        <menus.MenuItem on.click={@renamed_id = studio.open_id}>"Rename this game…"</menus.MenuItem>
        <menus.MenuItem on.click={ask_to_delete(studio.open_id, open_label)}>
          "Delete this game…"
        </menus.MenuItem>
      }
    </menus.Menu>
    if @is_adding { <NewGameDialog on.close={@is_adding = false}/> }
    if @is_restoring { <RestoreDialog on.close={@is_restoring = false}/> }
    if @renamed_id is some(id) {
      <NameDialog
        title="Rename this game"
        first_name={studio.current.name}
        on.save={studio.rename_game(id, value)}
        on.close={@renamed_id = none}
      />
    }
  </div>
}

pub view NoGames() {
  var is_adding = false

  <div class="empty">
    <h1>"No games yet"</h1>
    <p>"Add a game to declare what it collects, or look around the sample."</p>
    <div class="row">
      <button class="primary" on.click={@is_adding = true}>"Add a game"</button>
      <button on.click={studio.add_game(sample_game())}>"Open the sample"</button>
    </div>
  </div>
  if @is_adding { <NewGameDialog on.close={@is_adding = false}/> }
}

view NewGameDialog(on.close) {
  var copies_setup = false

  fn add(name: Str) {
    studio.add_game(if @copies_setup { Game(name, like: studio.setup) } else { Game(name) })
    router.push("/components")
  }

  <NameDialog title="New game" first_name="" on.save={add(value)} on.close={on.close()}>
    if not studio.setup.listed().is_empty() {
      <label>
        <input type="checkbox" checked={edit @copies_setup}/>
        "Start with the components of {studio.current.name}"
      </label>
    }
  </NameDialog>
}

view NameDialog(title: Str, first_name: Text, children: view(), on.save: Text, on.close) {
  var name = first_name
  live trimmed: Text = unicode.trim(@name)

  <dialog.Dialog aria-label={title} on.close={on.close()}>
    <form
      on.submit={
        on.save(@trimmed)
        on.close()
      }
    >
      <h2>{title}</h2>
      <label>"Name of the game" <input autofocus value={edit @name}/></label>
      children()
      <footer>
        <button type="button" on.click={on.close()}>"Cancel"</button>
        <button class="primary" disabled={typed.is_blank(@trimmed)}>"Save"</button>
      </footer>
    </form>
  </dialog.Dialog>
}
