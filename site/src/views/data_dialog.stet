// The dialog for getting data in and out of the browser.
import browser
import icons { Icon }
import locale
import uploads { FileButton }
import widgets/dialog
import widgets/toasts
import ../rules/spreadsheet
import ../state/calendar
import ../state/workspace { Backup }
import ./spreadsheet_buttons { SpreadsheetButtons }

pub view DataButton() {
  var is_open = false

  <button
    class="ghost icon"
    aria-label="Your data"
    data-tip="Import, export and back up"
    on.click={@is_open = true}
  >
    <Icon name={icons.folder_open}/>
  </button>
  if @is_open {
    <dialog.Dialog aria-labelledby="data-title" on.close={@is_open = false}>
      <div class="row">
        <h2 id="data-title">"Your data"</h2>
        <button class="end" on.click={@is_open = false}>"Close"</button>
      </div>
      <div class="choice">
        <h3>"Spreadsheet"</h3>
        <p>
          "The columns are {locale.list(spreadsheet.columns)}. "
          "An export also has Id. Keep that to rename a deal, and leave it blank for a new one. "
          "An import updates deals by Id or else by name, adds new ones, and can be undone."
        </p>
        <SpreadsheetButtons on.done={@is_open = false}/>
      </div>
      <Backups on.done={@is_open = false}/>
      <StartingOver on.done={@is_open = false}/>
      if workspace.is_replacing {
        <p class="notice" role="status">"Saving. Keep this page open."</p>
      }
    </dialog.Dialog>
  }
}

view Backups(on.done) {
  var opened: Backup? = none

  // The question is left to a button, since one that's asked after a slow read is declined as
  // stale.
  action open_backup(file: File) {
    restart if running

    @opened = workspace.read_backup((await Files.read_text(file)) else "")
    if @opened is none {
      toasts.show("That file isn't a backup that this page can read.", kind: :error)
    }
  }

  <div class="choice">
    <h3>"Backup"</h3>
    if workspace.unreadable is some(unreadable) {
      <p class="alert danger">"A backup leaves out {unreadable}."</p>
    } else {
      <p>
        "Your deals, quotas and snapshots are kept only in this browser. A backup has them all."
      </p>
    }
    <div class="row">
      <button
        on.click={Files.download(File([workspace.backup_text()], "pipeline-{calendar.today}.json"))}
      >
        "Download a backup"
      </button>
      <FileButton
        accept=".json"
        multiple={false}
        on.files={for file in value { open_backup(file) }}
      >
        "Open a backup"
      </FileButton>
    </div>
    if @opened is some(backup) {
      <button
        class="primary"
        on.click={if await workspace.restore_if_sure(backup) { await on.done() }}
      >
        "Restore {backup.contents()}"
      </button>
    }
  </div>
}

view StartingOver(on.done) {
  <div class="choice">
    <h3>"Start over"</h3>
    <div class="row">
      <button on.click={if await workspace.empty_if_sure() { await on.done() }}>
        "Empty the board"
      </button>
      <button on.click={if await workspace.show_sample_if_sure() { await on.done() }}>
        "Load the sample"
      </button>
    </div>
  </div>
}
