// The logbook lives in this browser alone, so it can be saved to a file and brought back.
import browser
import icons { Icon }
import json
import uploads
import widgets/toasts
import ../forms { FormButtons, FormDialog }
import ../rules/audit { is_consistent }
import ../rules/logbook { Logbook }
import ../state

pub view Backup() {
  var offered: Logbook? = none
  var problem: Text? = none

  action read_backup(file: File) {
    skip if running

    @problem = none
    text = (await Files.read_text(file)) else ""
    backup = json.try_decode<Logbook>(text)
    if backup is some(book) and is_consistent(book) {
      @offered = book
    } else {
      @problem =
        "{Files.name(file)} isn't a backup from this page, or is damaged. Nothing has changed."
    }
  }

  <div class="sheet">
    <div class="title"><h2>"Backup"</h2></div>
    <p class="muted">
      "The logbook is kept in this browser and nowhere else. Download a copy now and then."
    </p>
    if @problem is some(message) { <p class="alert danger" role="alert">{message}</p> }
    <div class="row">
      <button on.click={download()}><Icon name={icons.download}/>"Download a backup"</button>
      <uploads.FileButton
        accept=".json"
        multiple={false}
        on.files={for file in value { read_backup(file) }}
      >
        <Icon name={icons.upload}/>"Restore a backup"
      </uploads.FileButton>
    </div>
  </div>
  if @offered is some(backup) {
    <RestoreDialog backup={backup} on.close={@offered = none}/>
  }
}

fn download() {
  Files.download(File([json.encode(state.book)], "condition-history-{state.today}.json"))
}

// This isn't `dialog.confirm`, which withdraws a question that a FileButton's handler has asked.
view RestoreDialog(backup: Logbook, on.close) {
  fn restore() {
    state.change("restored a backup", book => book = backup)
    toasts.show("The backup has been restored.", kind: :success)
    on.close()
  }

  <FormDialog title="Restore this backup?" on.close={on.close()}>
    <form on.submit={restore()}>
      <p>
        "It has {backup.homes.size.with_noun("home", "homes")}, and takes the place of all that's here now."
      </p>
      <FormButtons label="Restore" on.cancel={on.close()}/>
    </form>
  </FormDialog>
}

pub view UnreadableWarning() {
  if state.is_unreadable {
    <p class="alert danger" role="alert">
      <span>
        "The logbook that's saved here couldn't be read, so this is the example instead. "
        <button
          class="link"
          on.click={Files.download(File([state.saved_text()], "unreadable-logbook.json"))}
        >
          "Download what was saved"
        </button>
        " before you change anything."
      </span>
    </p>
  }
}

// A strip along the top of the window, above any dialog. style.css makes room for it.
pub view UnsavedWarning() {
  if not state.has_save_failed { return }

  <div class="unsaved">
    <p
      class="unsaved-warning alert danger screen-only"
      role="alert"
      popover="manual"
      on.mount={Window.show_above_modals(element)}
    >
      <span>
        "This browser couldn't save your last change. "
        <button class="link" on.click={download()}>"Download the logbook"</button>
        " so that it isn't lost."
      </span>
    </p>
  </div>
}
