import widgets/dialog
import ../workspace

// Renames the room that the cell is in.
pub view RenameDialog(cell: Int, on.close) {
  var name = workspace.plan.name_at(cell) else ""
  var problem: Text? = none

  fn submit() {
    workspace.rename(cell, @name) catch refusal {
      @problem = refusal.explain()
      return
    }

    on.close()
  }

  <dialog.Dialog aria-label="Rename the room" on.close={on.close()}>
    <form on.submit={submit()}>
      <label>
        "Room name"
        <input autofocus value={edit @name} on.input={@problem = none}/>
      </label>
      <small class="muted">
        "The name is pinned to the middle of this room, and stays there as you adjust the stages."
      </small>
      if @problem is some(message) { <p class="danger" role="alert">{message}</p> }
      <footer>
        <button type="button" on.click={on.close()}>"Cancel"</button>
        <button class="primary">"Rename"</button>
      </footer>
    </form>
  </dialog.Dialog>
}
