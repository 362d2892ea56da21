import uploads
import widgets/dialog
import ../importing
import ../rules/grid { Grid }
import ../rules/grid_text
import ../workspace
import ./marks { Cells }

pub view ImportDialog() {
  <dialog.Dialog class="import" aria-label="Paste a grid" on.close={importing.close()}>
    <h2>"Paste a grid"</h2>
    <p class="muted">
      "Give a line for each row, with "
      <code>"."</code>
      " for free, "
      <code>"#"</code>
      " for blocked, "
      <code>"?"</code>
      " for unexplored, "
      <code>"L"</code>
      " for a locked wall and "
      <code>"D"</code>
      " for the dock. Rows of occupancy numbers (0, 100, -1) work too, and so does a PGM file from ROS. "
      "Cells are 5 cm wide, unless the first line is like " <code>"cell 10 cm"</code> "."
    </p>
    <div class="import-body">
      <importing.DraftField/>
      <div class="preview">
        if importing.reading is :good(home) { <Preview grid={home.grid}/> }
      </div>
    </div>
    <Verdict/>
    <footer class="row">
      <uploads.FileButton
        multiple={false}
        on.files={for file in value { importing.open_file(file) }}
      >
        "Open a file…"
      </uploads.FileButton>
      <button class="ghost" on.click={importing.open_with(grid_text.write(workspace.current.home))}>
        "Start from the current grid"
      </button>
      <button class="end" on.click={importing.close()}>"Cancel"</button>
      <button
        class="primary"
        disabled={importing.reading is not :good(_)}
        on.click={importing.accept()}
      >
        "Convert"
      </button>
    </footer>
  </dialog.Dialog>
}

view Preview(grid: Grid) {
  <svg viewBox="0 0 {grid.shape.width} {grid.shape.height}" role="img" aria-label="Preview">
    <Cells grid={grid}/>
  </svg>
}

view Verdict() {
  if importing.file_problem is some(problem) {
    <p class="verdict danger" role="alert">{problem}</p>
    return
  }

  match importing.reading {
    :empty => <p class="verdict muted">"There's no grid here yet."</p>
    :bad(problem) => <p class="verdict danger" role="alert">{problem.explain()}</p>
    :good(home) => <p class="verdict">{home.grid.describe()}</p>
  }
}
