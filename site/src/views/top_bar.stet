import icons { Icon }
import widgets/menus
import widgets/shortcuts
import ../commands
import ../workspace

pub view TopBar() {
  <header class="top">
    <h1><Icon name={icons.scan_line}/>"Robot Grid to Rooms"</h1>
    <button
      class="ghost icon"
      aria-label="Undo"
      data-tip="Undo"
      disabled={not workspace.history.can_undo()}
      on.click={commands.run(:undo)}
    >
      <Icon name={icons.undo_2}/>
    </button>
    <button
      class="ghost icon"
      aria-label="Redo"
      data-tip="Redo"
      disabled={not workspace.history.can_redo()}
      on.click={commands.run(:redo)}
    >
      <Icon name={icons.redo_2}/>
    </button>
    <menus.Popover
      class="ghost icon wide-only"
      aria-label="Keyboard shortcuts"
      data-tip="Keyboard shortcuts"
      popup_label="Keyboard shortcuts"
    >
      view label() { <Icon name={icons.keyboard}/> }
      <shortcuts.Sheet commands={commands.all}/>
    </menus.Popover>
  </header>
}
