// Quartermaster: a board of sales deals that forecasts the quarter, and says why the forecast
// moved.
import icons { Icon }
import site
import widgets/toasts
import widgets/tooltips
import ./rules/sample { Sample }
import ./state/calendar
import ./state/deals
import ./views/board { BoardScreen }
import ./views/undo_buttons { UndoButtons, hear_key }

const config = site.Config { base: "./" }

task welcome {
  if deals.was_never_saved { deals.start_over(Sample(calendar.today).pipeline) }
}

view Page() {
  <div class="shell" on.keydown={hear_key(event)}>
    <header>
      <span class="brand"><Icon name={icons.chart_no_axes_gantt}/>"Quartermaster"</span>
      <div class="row"><UndoButtons/></div>
    </header>
    <main class="flow"><BoardScreen/></main>
    <toasts.ToastList/>
    <tooltips.Tooltips/>
  </div>
}
