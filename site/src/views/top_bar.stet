// The bar with the links to each screen. On a phone, the look moves those to the bottom.
import icons { Icon }
import ../state/screen { Screen }
import ./data_dialog { DataButton }
import ./snapshot_button { SnapshotButton }
import ./undo_buttons { UndoButtons }

pub view TopBar() {
  <header>
    <span class="brand">
      <Icon name={icons.chart_no_axes_gantt}/><span class="if-room">"Quartermaster"</span>
    </span>
    <nav>
      for link in Screen.all {
        <a href={link.address()} aria-current={if link == screen.current { "page" }}>
          match link {
            :board => <Icon name={icons.square_kanban}/>
            :forecast => <Icon name={icons.chart_column}/>
            :quotas => <Icon name={icons.target}/>
            :changes => <Icon name={icons.arrow_up_down}/>
            :reviews => <Icon name={icons.history}/>
          }
          {link.label}
        </a>
      }
    </nav>
    <div class="row"><UndoButtons/><DataButton/><SnapshotButton/></div>
  </header>
}
