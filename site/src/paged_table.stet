// A table for a list that may have thousands of rows.
import fields
import extra/data_table

// It has buttons for its pages only if it has several, and it stays a table on a phone. A screen
// reader calls those buttons "Pages of" `contents`, or else of `label`.
pub view PagedTable<T: fields.Fields + Owned + Copy>(
  table: data_table.table<T>,
  label: Str,
  contents: Str? = none,
  cell: view(T, Text) = view(row, field) { "{table.cell_text(row, field)}" },
  ...div,
) {
  <data_table.Table table={table} label={label} cards={false} cell={cell} .../>
  if table.page_count > 1 {
    <data_table.Footer table={table} label="Pages of {contents else label.lower_ascii()}"/>
  }
}
