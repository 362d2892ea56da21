import test_tabs { BrowserTab, css }
import ./rules/stage { Stage }

pub fn show_stage(tab: BrowserTab, stage: Stage) {
  tab.click(css("[role=tab]:nth-child({Int(stage) + 1})"))
}

// What each stage's tab says that it found.
pub fn summaries(tab: BrowserTab) -> List<Text> { tab.texts(css("[role=tab] small")) }

pub fn legend_counts(tab: BrowserTab) -> List<Text> { tab.texts(css(".legend .number")) }
