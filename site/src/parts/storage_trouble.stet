// Says what couldn't be saved or read, and hands over whatever couldn't be read.
import browser
import widgets/dialog
import ../saving/store
import ../saving/unreadable { Unreadable }

action ask_to_delete(text: Text) {
  skip if running

  if await dialog.confirm(
    "Delete what couldn't be read?",
    detail: "Download it first, if you have no backup of it.",
    accept: "Delete it",
    is_destructive: true,
  ) {
    unreadable.delete(text)
  }
}

pub view StorageTrouble() {
  if store.has_save_failed {
    <p class="alert danger" role="alert">
      "This browser couldn't save your latest changes. Before you leave, use the games menu to save a backup of each game that you've changed."
      if not unreadable.all.is_empty() { " Deleting what couldn't be read may make room." }
    </p>
  }
  for index, item in unreadable.all key index { <Warning number={index + 1} item={item}/> }
}

view Warning(number: Int, item: Unreadable) {
  <div class="alert danger unreadable" role="alert">
    <p>
      if item.is_all_games and not store.has_save_failed {
        "The games saved in this browser couldn't be read, so this is the sample. Their text has been kept. Open a backup from the games menu."
      } else {
        "Something saved in this browser couldn't be read, so a game may be missing. It has been kept."
      }
    </p>
    <div class="row">
      <button
        class="small"
        aria-label="Download unreadable item {number}"
        on.click={Files.download(File([item.text], "Unreadable {number}.json"))}
      >
        "Download"
      </button>
      <button
        class="small"
        aria-label="Delete unreadable item {number}"
        on.click={ask_to_delete(item.text)}
      >
        "Delete"
      </button>
    </div>
  </div>
}
