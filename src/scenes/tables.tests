// Reading a table on the page.
import test_tabs { BrowserTab, css }

pub fn rows(tab: BrowserTab, table: Str) -> List<Text> {
  cells = tab.texts(css("table[aria-label=\"{table}\"] tbody tr > *"))
  cells.chunks(3).map(row => row.join(" | "))
}
