// Deletes an added option for good, or an added component that has been removed.
import widgets/dialog
import widgets/toasts
import ../rules/component { AddedFeature }
import ../studio

action ask_to_delete(feature: AddedFeature, name: Text) {
  skip if running

  // Another game may be open by the time that this is answered.
  game_id = copy studio.open_id
  is_confirmed = await dialog.confirm(
    "Delete {name} for good?",
    detail: "Its settings and its records for every version are deleted. Finished releases stay as they are.",
    accept: "Delete it",
    is_destructive: true,
  )

  if is_confirmed and not studio.delete_added(game_id, feature) {
    toasts.show("{name} is back in the build, so it wasn't deleted.", kind: :error)
  }
}

pub view DeleteButton(feature: AddedFeature) {
  live name = studio.names.in_full(:added(feature))

  <button class="small ghost" aria-label="Delete {@name}" on.click={ask_to_delete(feature, @name)}>
    if feature.option is none { "Delete…" } else { "Delete this option…" }
  </button>
}
