// Reading a table on the page, which is found by its label. One that isn't there has no rows.
import test_tabs { BrowserTab, css }

pub fn cells(tab: BrowserTab, label: Str) -> List<List<Text>> {
  table = "table[aria-label=\"{label}\"]"
  texts = tab.texts(css("{table} tbody tr > *"))
  if texts.is_empty() { return [] }
  texts.chunks(tab.count(css("{table} thead tr > *"))).map(row => row.list())
}

// As in "101 | Mar 1, 2027 | Mar 4, 2027".
pub fn rows(tab: BrowserTab, label: Str) -> List<Text> {
  cells(tab, label).map(row => row.join(" | "))
}

// The first is number 1.
pub fn column(tab: BrowserTab, label: Str, number: Int) -> List<Text> {
  cells(tab, label).map(row => row[number - 1])
}
