// The frame's warnings that the browser couldn't read the logbook, or couldn't save it.
import browser
import ./agency/backup { download_logbook }
import ./state

pub view UnreadableWarning() {
  if state.is_unreadable {
    <p class="alert danger" role="alert">
      <span>
        "The logbook that's saved here couldn't be read, so this is the example instead. "
        <button
          class="link"
          on.click={Files.download(File([state.saved_text()], "unreadable-logbook.json"))}
        >
          "Download what was saved"
        </button>
        " before you change anything."
      </span>
    </p>
  }
}

// A strip along the top of the window, above any dialog. style.css makes room for it.
pub view UnsavedWarning() {
  if not state.has_save_failed { return }

  <div class="unsaved">
    <p
      class="unsaved-warning alert danger screen-only"
      role="alert"
      popover="manual"
      on.mount={Window.show_above_modals(element)}
    >
      <span>
        "This browser couldn't save your last change. "
        <button class="link" on.click={download_logbook()}>"Download the logbook"</button>
        " so that it isn't lost."
      </span>
    </p>
  </div>
}
