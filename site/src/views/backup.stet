import browser
import json
import uploads
import widgets/dialog
import widgets/toasts
import ../old_saves { brought_up_to_date }
import ../rules/kitchen { Kitchen }
import ../state

// A backup that has been read, and waits for a yes. `dialog.confirm` would withdraw its question
// when the file field starts over.
var offered: Kitchen? = none

action restore(file: File) {
  queue if running

  text = await Files.read_text(file)
  restored = json.try_decode<Backup>(text else "") else {
    toasts.show("That isn't a backup from this page.", kind: :error)
    return
  }

  @offered = brought_up_to_date(restored.kitchen)
}

fn replace_kitchen(kitchen: Kitchen) {
  state.change(it => it = copy kitchen, notice: "Restored the backup.")
  @offered = none
}

// All of a Kitchen's fields have defaults, so without this wrapper any JSON object would restore as
// an empty one.
data Backup { kitchen: Kitchen }

Backup is json.Json {
  is_saved = true
  kitchen as "groceries_from_recipes"
}

fn download() {
  Files.download(File([json.encode(Backup { kitchen: state.kitchen })], "groceries.json"))
}

pub view BackupBar() {
  <div class="row backup screen-only">
    <small class="muted">
      "Everything is kept in this browser. A backup can carry it to another."
    </small>
    <button class="ghost small" on.click={download()}>"Download a backup"</button>
    <uploads.FileButton
      class="ghost small"
      accept=".json"
      multiple={false}
      on.files={for file in value { restore(file) }}
    >
      "Restore a backup"
    </uploads.FileButton>
  </div>
  if @offered is some(kitchen) {
    <dialog.AlertDialog aria-label="Restore this backup?" on.close={@offered = none}>
      <form on.submit={replace_kitchen(kitchen)}>
        <h2>"Restore this backup?"</h2>
        <p>"It will replace the recipes, week, pantry and store in this browser."</p>
        <footer>
          <button type="button" on.click={@offered = none}>"Cancel"</button>
          <button class="primary">"Replace"</button>
        </footer>
      </form>
    </dialog.AlertDialog>
  }
}
