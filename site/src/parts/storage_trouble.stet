// Says what couldn't be saved or read, and hands over whatever couldn't be read.
import browser
import widgets/dialog
import ../studio

action ask_to_delete(text: Text) {
  skip if running

  if await dialog.confirm(
    "Delete what couldn't be read?",
    detail: "Download it first, if you have no backup of it.",
    accept: "Delete it",
    is_destructive: true,
  ) {
    studio.delete_unreadable(text)
  }
}

pub view StorageTrouble() {
  if studio.has_save_failed {
    <p class="alert danger" role="alert">
      "This browser couldn't save your latest changes. Before you leave, use the games menu to save a backup of each game that you've changed."
      if not studio.unreadable.is_empty() { " Deleting what couldn't be read may make room." }
    </p>
  }
  for index, text in studio.unreadable key index { <Unreadable number={index + 1} text={text}/> }
}

view Unreadable(number: Int, text: Text) {
  <div class="alert danger unreadable" role="alert">
    <p>
      if number == 1 and studio.is_unreadable and not studio.has_save_failed {
        "The games saved in this browser couldn't be read, so this is the sample. Their text has been kept. Open a backup from the games menu."
      } else {
        "Something saved in this browser couldn't be read, so a game may be missing. It has been kept."
      }
    </p>
    <div class="row">
      <button
        class="small"
        aria-label="Download unreadable item {number}"
        on.click={Files.download(File([text], "Unreadable {number}.json"))}
      >
        "Download"
      </button>
      <button
        class="small"
        aria-label="Delete unreadable item {number}"
        on.click={ask_to_delete(text)}
      >
        "Delete"
      </button>
    </div>
  </div>
}
