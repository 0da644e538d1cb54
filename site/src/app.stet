// Quartermaster is a board of sales deals that forecasts the quarter, and says why that moved.
import site
import widgets/dialog
import widgets/toasts
import widgets/tooltips
import ./state/deals
import ./state/reviews
import ./state/screen
import ./state/workspace
import ./views/board { BoardScreen }
import ./views/changes_screen { ChangesScreen }
import ./views/forecast_screen { ForecastScreen }
import ./views/reviews_screen { ReviewsScreen }
import ./views/snapshot_button
import ./views/top_bar { TopBar }
import ./views/undo_buttons { hear_key }

const config = site.Config { base: "./" }

// No edit reaches the functions that write snapshots. One is added only by its own dialog, a backup
// or the sample, and is deleted only after the person says yes.
claim never uses reviews.take_snapshot except [snapshot_button.save_snapshot]
claim never uses reviews.add except [reviews.take_snapshot, workspace.fill_with]
claim before reviews.delete(_) { dialog.confirm returned true }

view Page() {
  <div class="shell" on.keydown={hear_key(event)}>
    <TopBar/>
    <main class="flow">
      if workspace.is_sample { <SampleNotice/> }
      <DamageNotices/>
      if not reviews.is_loading {
        match screen.current {
          :board => <BoardScreen/>
          :forecast => <ForecastScreen/>
          :changes => <ChangesScreen/>
          :reviews => <ReviewsScreen/>
        }
      }
    </main>
    <dialog.ConfirmDialog/>
    <toasts.ToastList/>
    <tooltips.Tooltips/>
  </div>
}

view SampleNotice() {
  <p class="notice">
    <span>"This is a sample team. Drag a deal, then look under Changes."</span>
    <button class="link" on.click={_ = await workspace.empty_if_sure()}>
      "Start with my own deals"
    </button>
  </p>
}

view DamageNotices() {
  advice = "If you have a backup, restore it under Your data."

  if deals.is_unreadable {
    <p class="alert danger" role="alert">"Your saved deals couldn't be read. {advice}"</p>
  }
  if reviews.unreadable_count > 0 {
    count = reviews.unreadable_count.with_noun("saved snapshot", "saved snapshots")
    <p class="alert danger" role="alert">"{count} couldn't be read. {advice}"</p>
  }
}
