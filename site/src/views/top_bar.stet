import browser
import icons { Icon }
import widgets/menus
import widgets/shortcuts
import ../commands
import ../importing
import ../rules/grid_text
import ../rules/report
import ../rules/samples { Sample }
import ../workspace

pub view TopBar() {
  <header class="top">
    <h1><Icon name={icons.scan_line}/>"Robot Grid to Rooms"</h1>
    <menus.Menu>
      view label() {
        <Icon name={icons.house}/><span class="roomy-only">"Sample homes"</span>
      }
      for sample in Sample.all {
        <menus.MenuItem on.click={workspace.open_sample(sample)}>{sample.title}</menus.MenuItem>
      }
    </menus.Menu>
    <menus.Menu>
      view label() {
        <Icon name={icons.download}/><span class="roomy-only">"Download"</span>
      }
      <menus.MenuItem
        on.click={Files.download(File([report.as_json(workspace.plan)], "rooms.json"))}
      >
        "Rooms, walls and doors as JSON"
      </menus.MenuItem>
      <menus.MenuItem
        on.click={Files.download(File([grid_text.write(workspace.current.home)], "scan.txt"))}
      >
        "The scan and its names as text"
      </menus.MenuItem>
    </menus.Menu>
    <button class="primary" on.click={importing.open()}>
      <Icon name={icons.clipboard_paste}/>"Paste a grid"
    </button>
    <button
      class="ghost icon"
      aria-label="Undo"
      data-tip="Undo"
      disabled={not workspace.history.can_undo()}
      on.click={commands.run(:undo)}
    >
      <Icon name={icons.undo_2}/>
    </button>
    <button
      class="ghost icon"
      aria-label="Redo"
      data-tip="Redo"
      disabled={not workspace.history.can_redo()}
      on.click={commands.run(:redo)}
    >
      <Icon name={icons.redo_2}/>
    </button>
    <menus.Popover
      class="ghost icon wide-only"
      aria-label="Keyboard shortcuts"
      data-tip="Keyboard shortcuts"
      popup_label="Keyboard shortcuts"
    >
      view label() { <Icon name={icons.keyboard}/> }
      <shortcuts.Sheet commands={commands.all}/>
    </menus.Popover>
  </header>
}
