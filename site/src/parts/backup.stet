// Saves a game to a file and opens one again, since a browser's storage can be cleared.
import browser
import json
import uploads
import widgets/dialog
import widgets/toasts
import ../rules/game { Game }
import ../studio

pub fn save_backup() {
  Files.download(File([json.encode(studio.current)], "{studio.current.name}.json"))
}

pub view RestoreDialog(on.close) {
  var has_failed = false

  action restore(files: List<File>) {
    skip if running

    file = files.first() else return
    text = await Files.read_text(file) else ""
    restored = json.try_decode<Game>(text) else {
      @has_failed = true
      return
    }

    studio.add_game(restored)
    toasts.show("Opened {studio.current.name}.", kind: :success)
    await on.close()
  }

  <dialog.Dialog aria-label="Open a backup" on.close={on.close()}>
    <div class="stack">
      <h2>"Open a backup"</h2>
      <uploads.DropZone class="empty" on.files={restore(value)}>
        <p>"Drop the file here. It's added as another game, and replaces nothing."</p>
        <uploads.FileButton accept=".json" multiple={false} on.files={restore(value)}>
          "Choose a file"
        </uploads.FileButton>
      </uploads.DropZone>
      if @has_failed {
        <p class="alert danger" role="alert">
          "That file isn't a backup from this page, or it's damaged."
        </p>
      }
      <div class="row"><button class="end" on.click={on.close()}>"Cancel"</button></div>
    </div>
  </dialog.Dialog>
}
