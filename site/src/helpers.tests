import test_tabs { BrowserTab, css }
import ./rules/stage { Stage }

pub fn show_stage(tab: BrowserTab, stage: Stage) {
  tab.click(css("[role=tab]:nth-child({Int(stage) + 1})"))
}

// What each stage's tab says that it found.
pub fn summaries(tab: BrowserTab) -> List<Text> { tab.texts(css("[role=tab] small")) }

pub fn legend_counts(tab: BrowserTab) -> List<Text> { tab.texts(css(".legend .number")) }

pub fn point_at_cell(tab: BrowserTab, x: Int, y: Int) {
  tab.point_at(css(".map"), F64(x) + 0.5, F64(y) + 0.5)
}

pub fn drag_cells(tab: BrowserTab, from: (Int, Int), to: (Int, Int)) {
  point_at_cell(tab, from.0, from.1)
  tab.pointer_down()
  point_at_cell(tab, to.0, to.1)
  tab.pointer_up()
}
