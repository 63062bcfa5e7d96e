// The logbook lives in this browser alone, so it can be saved to a file and brought back.
import browser
import icons { Icon }
import json
import uploads
import widgets/toasts
import ../forms { FormButtons, FormDialog }
import ../rules/audit { is_consistent }
import ../rules/logbook { Logbook }
import ../state

pub view Backup() {
  var offered: Logbook? = none
  var problem: Text? = none

  action read_backup(file: File) {
    skip if running

    @problem = none
    text = (await Files.read_text(file)) else ""
    backup = json.try_decode<Logbook>(text)
    if backup is some(book) and is_consistent(book) {
      @offered = book
    } else {
      @problem =
        "{Files.name(file)} isn't a backup from this page, or is damaged. Nothing has changed."
    }
  }

  <div class="sheet">
    <div class="title"><h2>"Backup"</h2></div>
    <p class="muted">
      "The logbook is kept in this browser and nowhere else. Download a copy now and then."
    </p>
    if @problem is some(message) { <p class="alert danger" role="alert">{message}</p> }
    <div class="row">
      <button on.click={download_logbook()}>
        <Icon name={icons.download}/>"Download a backup"
      </button>
      <uploads.FileButton
        accept=".json"
        multiple={false}
        on.files={for file in value { read_backup(file) }}
      >
        <Icon name={icons.upload}/>"Restore a backup"
      </uploads.FileButton>
    </div>
  </div>
  if @offered is some(backup) {
    <RestoreDialog backup={backup} on.close={@offered = none}/>
  }
}

pub fn download_logbook() {
  Files.download(File([json.encode(state.book)], "condition-history-{state.today}.json"))
}

// This isn't `dialog.confirm`, which withdraws a question that a FileButton's handler has asked.
view RestoreDialog(backup: Logbook, on.close) {
  fn restore() {
    state.change("restored a backup", book => book = backup)
    toasts.show("The backup has been restored.", kind: :success)
    on.close()
  }

  <FormDialog title="Restore this backup?" on.close={on.close()}>
    <form on.submit={restore()}>
      <p>
        "It has {backup.homes.size.with_noun("home", "homes")}, and takes the place of all that's here now."
      </p>
      <FormButtons label="Restore" on.cancel={on.close()}/>
    </form>
  </FormDialog>
}
