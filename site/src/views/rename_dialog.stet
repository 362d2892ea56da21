import widgets/dialog
import widgets/toasts
import ../workspace

// Renames the room that the cell is in.
pub view RenameDialog(cell: Int, on.close) {
  var name = workspace.plan.name_at(cell) else ""
  var problem: Text? = none
  var opened_on = workspace.current

  // In any other study, the cell may be in another room. The message stays, since whoever it's for
  // may be in the other tab.
  task close_if_stale {
    run while workspace.current != @opened_on

    cause = if workspace.was_changed_elsewhere {
      "Another tab changed the study"
    } else {
      "Another home was opened"
    }

    toasts.show("{cause}, so the room wasn't renamed.", kind: :warning, duration: 0s)
    on.close()
  }

  fn submit() {
    workspace.rename(cell, @name) catch refusal {
      @problem = refusal.explain()
      return
    }

    on.close()
  }

  <dialog.Dialog aria-label="Rename the room" on.close={on.close()}>
    <form on.submit={submit()}>
      <label>
        "Room name"
        <input autofocus value={edit @name} on.input={@problem = none}/>
      </label>
      <small class="muted">
        "The name is pinned to the middle of this room, and stays there as you adjust the stages."
      </small>
      if @problem is some(message) { <p class="danger" role="alert">{message}</p> }
      <footer>
        <button type="button" on.click={on.close()}>"Cancel"</button>
        <button class="primary">"Rename"</button>
      </footer>
    </form>
  </dialog.Dialog>
}
