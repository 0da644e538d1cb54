// Quartermaster is a board of sales deals that forecasts the quarter, and says why that moved.
import site
import widgets/dialog
import widgets/toasts
import widgets/tooltips
import ./rules/pipeline { Pipeline }
import ./rules/snapshot { Snapshot }
import ./state/deals
import ./state/reviews
import ./state/screen
import ./state/shelf { BrowserShelf, Shelf }
import ./state/tab_lock { BrowserLockChoice, LockChoice }
import ./state/workspace
import ./views/board { BoardScreen }
import ./views/changes_screen { ChangesScreen }
import ./views/forecast_screen { ForecastScreen }
import ./views/notices { NoFigures, Notices }
import ./views/quota_form
import ./views/quotas_screen { QuotasScreen }
import ./views/rename_form
import ./views/reviews_screen { ReviewsScreen }
import ./views/snapshot_button
import ./views/top_bar { TopBar }
import ./views/undo_buttons { hear_key }

const config = site.Config { base: "./" }

with Shelf = BrowserShelf {}
with LockChoice = BrowserLockChoice {}

// Snapshots are the only files that the page stores. None is ever written over, and one is erased
// only after the person says yes.
claim before Storage.set_file(key, file) {
  if file is none { dialog.confirm returned true } else { Storage.get_file(key) returned :missing }
}

// No edit reaches those files. One is added only by its own dialog, a backup or the sample.
// The lock stores nothing, but Stet counts the browser's locks as storage.
claim never uses Storage.set_file except [reviews.write_new, reviews.erase, tab_lock.request]

claim never uses reviews.write_new except [
  snapshot_button.save_snapshot,
  workspace.replace_if_sure,
  workspace.show_first_sample,
]

claim never uses reviews.erase except [reviews_screen.ask_to_delete, workspace.replace_if_sure]

// Nor can an edit build a snapshot to show in place of a stored one.
claim never uses Snapshot.new except [reviews.take_snapshot, workspace.sample_backup]

// Starting over replaces every deal, with no Undo. So no edit reaches that either.
claim never uses deals.start_over except [workspace.replace_if_sure, workspace.show_first_sample]

// No edit to deals or odds, and no import, reaches the code that changes a quota.
claim never uses Pipeline.set_quota except [quota_form.save_quota, workspace.sample_backup]
claim never uses Pipeline.copy_quotas except [quotas_screen.copy_quotas]
claim never uses Pipeline.rename except [rename_form.save_name]

// Unreadable deals are only replaced after a yes. An edit is only saved after they're found
// readable, and the first sample after it's found that there are none.
claim before deals.write(_) { deals.usable_now returned some(_) }

claim before deals.start_over(_) {
  dialog.confirm returned true or deals.stored_text returned none
}

claim never uses Storage.set except [
  deals.write,
  deals.start_over,
  reviews.write_new,
  reviews.erase,
  tab_lock.request,
]

view Page() {
  <div class="shell" on.keydown={hear_key(event)}>
    <TopBar/>
    <main class="flow">
      <Notices/>
      if not reviews.is_loading {
        match screen.current {
          :board if deals.shown is some(pipeline) => <BoardScreen pipeline={pipeline}/>
          :forecast if deals.shown is some(pipeline) => <ForecastScreen pipeline={pipeline}/>
          :quotas if deals.shown is some(pipeline) => <QuotasScreen pipeline={pipeline}/>
          :board | :forecast | :quotas => <NoFigures/>
          :changes => <ChangesScreen/>
          :reviews => <ReviewsScreen/>
        }
      }
    </main>
    <dialog.ConfirmDialog/>
    <toasts.ToastList/>
    <tooltips.Tooltips/>
  </div>
}
