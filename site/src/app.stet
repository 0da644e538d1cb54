// Quartermaster is a board of sales deals that forecasts the quarter, and says why that moved.
import browser
import site
import widgets/dialog
import widgets/toasts
import widgets/tooltips
import ./rules/pipeline { Pipeline }
import ./rules/snapshot { Snapshot }
import ./state/deals
import ./state/reviews
import ./state/screen
import ./state/shelf { BrowserShelf, Shelf }
import ./state/tab_lock { BrowserLockChoice, LockChoice }
import ./state/workspace
import ./views/board { BoardScreen }
import ./views/changes_screen { ChangesScreen }
import ./views/forecast_screen { ForecastScreen }
import ./views/quota_form
import ./views/quotas_screen { QuotasScreen }
import ./views/rename_form
import ./views/reviews_screen { ReviewsScreen }
import ./views/snapshot_button
import ./views/top_bar { TopBar }
import ./views/undo_buttons { hear_key }

const config = site.Config { base: "./" }

with Shelf = BrowserShelf {}
with LockChoice = BrowserLockChoice {}

// Snapshots are the only files that the page stores. None is ever written over, and one is erased
// only after the person says yes.
claim before Storage.set_file(key, file) {
  if file is none { dialog.confirm returned true } else { Storage.get_file(key) returned :missing }
}

// No edit reaches those files. One is added only by its own dialog, a backup or the sample.
// The lock stores nothing, but Stet counts the browser's locks as storage.
claim never uses Storage.set_file except [reviews.write_new, reviews.erase, tab_lock.request]

claim never uses reviews.write_new except [
  snapshot_button.save_snapshot,
  workspace.replace_if_sure,
  workspace.show_first_sample,
]

claim never uses reviews.erase except [reviews_screen.ask_to_delete, workspace.replace_if_sure]

// Nor can an edit build a snapshot to show in place of a stored one.
claim never uses Snapshot.new except [reviews.take_snapshot, workspace.sample_backup]

// Starting over replaces every deal, with no Undo. So no edit reaches that either.
claim never uses deals.start_over except [workspace.replace_if_sure, workspace.show_first_sample]

// No edit to deals or odds, and no import, reaches the code that changes a quota.
claim never uses Pipeline.set_quota except [quota_form.save_quota, workspace.sample_backup]
claim never uses Pipeline.copy_quotas except [quotas_screen.copy_quotas]
claim never uses Pipeline.rename except [rename_form.save_name]

// Unreadable deals are only replaced after a yes. An edit is only saved after they're found
// readable, and the first sample after it's found that there are none.
claim before deals.write(_) { deals.usable_now returned some(_) }

claim before deals.start_over(_) {
  dialog.confirm returned true or deals.stored_text returned none
}

claim never uses Storage.set except [
  deals.write,
  deals.start_over,
  reviews.write_new,
  reviews.erase,
  tab_lock.request,
]

view Page() {
  <div class="shell" on.keydown={hear_key(event)}>
    <TopBar/>
    <main class="flow">
      if deals.saving != :saved { <UnsavedNotice/> }
      if workspace.is_sample { <SampleNotice/> }
      <DamageNotices/>
      if not reviews.is_loading {
        match screen.current {
          :board if deals.shown is some(pipeline) => <BoardScreen pipeline={pipeline}/>
          :forecast if deals.shown is some(pipeline) => <ForecastScreen pipeline={pipeline}/>
          :quotas if deals.shown is some(pipeline) => <QuotasScreen pipeline={pipeline}/>
          :board | :forecast | :quotas => <NoFigures/>
          :changes => <ChangesScreen/>
          :reviews => <ReviewsScreen/>
        }
      }
    </main>
    <dialog.ConfirmDialog/>
    <toasts.ToastList/>
    <tooltips.Tooltips/>
  </div>
}

view SampleNotice() {
  <p class="notice">
    <span>"This is a sample team. Drag a deal, then look under Changes."</span>
    <button class="link" on.click={_ = await workspace.empty_if_sure()}>
      "Start with my own deals"
    </button>
  </p>
}

view UnsavedNotice() {
  <p class="alert danger unsaved" role="alert">
    <span>
      "Your changes couldn't be saved on this device. A reload would lose your edits. "
      "A backup keeps them, so download one under Your data."
      if deals.saving == :stranded {
        <strong>" This tab can't save again until it's reloaded."</strong>
      }
    </span>
  </p>
}

view DamageNotices() {
  if deals.is_unreadable {
    <p class="alert danger" role="alert">
      <span>
        "Your saved deals couldn't be read. Edits, imports and new snapshots are refused until you "
        "restore a backup, load the sample or empty the board, under Your data. "
        <button class="link" on.click={download_unreadable()}>
          "Download the unreadable text"
        </button>
      </span>
    </p>
  }
  if reviews.is_unavailable {
    <p class="alert danger" role="alert">"This browser wouldn't open your saved snapshots."</p>
  }
  if reviews.unreadable_count > 0 {
    count = reviews.unreadable_count.with_noun("saved snapshot", "saved snapshots")
    <p class="alert danger" role="alert">
      "{count} couldn't be read. If you have a backup, restore it under Your data."
    </p>
  }
}

view NoFigures() {
  <header><h1>{screen.current.label}</h1></header>
  <div class="empty">
    <h2>"There are no figures to show"</h2>
    <p>"They come from your saved deals. Any snapshots are still under Changes and Reviews."</p>
  </div>
}

fn download_unreadable() {
  text = deals.stored_text() else return
  Files.download(File([text], "unreadable-deals.txt"))
}
