// What the page says about its saved data, whichever screen is showing.
import browser
import ../state/deals
import ../state/reviews
import ../state/screen
import ../state/workspace

pub view Notices() {
  if deals.saving != :saved { <UnsavedNotice/> }
  if workspace.is_sample { <SampleNotice/> }
  <DamageNotices/>
}

view UnsavedNotice() {
  <p class="alert danger unsaved" role="alert">
    <span>
      "Your changes couldn't be saved on this device. A reload would lose your edits. "
      "A backup keeps them, so download one under Your data."
      if deals.saving == :stranded {
        <strong>" This tab can't save again until it's reloaded."</strong>
      }
    </span>
  </p>
}

view SampleNotice() {
  <p class="notice">
    <span>"This is a sample team. Drag a deal, then look under Changes."</span>
    <button class="link" on.click={_ = await workspace.empty_if_sure()}>
      "Start with my own deals"
    </button>
  </p>
}

view DamageNotices() {
  if deals.is_unreadable {
    <p class="alert danger" role="alert">
      <span>
        "Your saved deals couldn't be read. Edits, imports and new snapshots are refused until you "
        "restore a backup, load the sample or empty the board, under Your data. "
        <button class="link" on.click={download_unreadable()}>
          "Download the unreadable text"
        </button>
      </span>
    </p>
  }
  if reviews.is_unavailable {
    <p class="alert danger" role="alert">"This browser wouldn't open your saved snapshots."</p>
  }
  if reviews.unreadable_count > 0 {
    count = reviews.unreadable_count.with_noun("saved snapshot", "saved snapshots")
    <p class="alert danger" role="alert">
      "{count} couldn't be read. If you have a backup, restore it under Your data."
    </p>
  }
}

// This stands in for a screen that needs the deals, if the page never read them.
pub view NoFigures() {
  <header><h1>{screen.current.label}</h1></header>
  <div class="empty">
    <h2>"There are no figures to show"</h2>
    <p>"They come from your saved deals. Any snapshots are still under Changes and Reviews."</p>
  </div>
}

fn download_unreadable() {
  text = deals.stored_text() else return
  Files.download(File([text], "unreadable-deals.txt"))
}
