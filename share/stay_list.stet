// Splitting the front desk's list into cells. The page does this, so that the columns which aren't
// picked, with the guests' names in them, never leave the supervisor's browser.
import csv
import unicode

pub const max_lines = 5_000
const min_columns = 3  // the room, the arrival and the departure

// `lines_with_breaks` has the number of each line with a line break inside quotes. Its cell may
// really have several lines, or two stray quotation marks may have swallowed those between them.
pub data StayList { headings: List<Text>, rows: List<Row>, lines_with_breaks: List<Int> }

// The headings are number 1, and a blank line has a number too, as it does in a spreadsheet.
pub data Row { number: Int, cells: List<Text> }

// A spreadsheet may leave off a line's last cells if they're empty.
pub fn Row.cell(self, position: Int) -> Text { @cells.get(position) else "" }

// Whether there's anything beyond the headings, as when a name has a comma and no quotes.
pub fn StayList.has_extra_cells(self, row: Row) -> Bool {
  row.cells.find_last_where(cell => not cell.is_empty()) is some(last) and last >= @headings.size
}

pub type Refusal = too_few_columns | too_long | broken_at(line: Int)

// Returns none for a file that isn't text, such as a workbook. Excel seldom saves as UTF-8 unless
// it's asked to, and one accent in a guest's name mustn't stop the list.
pub fn text_of_file(bytes: [u8]) -> Text? {
  text = match bytes {
    [0xff, 0xfe, ..] => Text.from_utf16(bytes.chunks(2).filter_map(pair => pair.le16(0)))
    [0xfe, 0xff, ..] => Text.from_utf16(bytes.chunks(2).filter_map(pair => pair.be16(0)))
    else => if bytes.utf8() is some(utf8) { Text(utf8) } else { Text.from_latin1(bytes) }
  }

  if text.has('\0') { none } else { text }
}

const leniency = csv.Leniency { quotes: :allow_bare, trim_around_quotes: true }

pub fn split(text: Str) -> StayList fails Refusal {
  unmarked = text.strip_prefix("\u{feff}") else text
  separator = separator_of(unmarked)
  strict = csv.repair(unmarked, separator, leniency)
  var reader = csv.reader(strict, separator)
  headings = read_headings(edit reader) catch _ { fail Refusal.broken_at(1) }
  if headings.size < min_columns { fail Refusal.too_few_columns }

  // A blank line before the headings has no number.
  rows_before = reader.row_number - 1
  var list = StayList { headings, rows: [], lines_with_breaks: [] }
  if has_line_break(reader) { list.lines_with_breaks.push(1) }
  loop {
    has_next = reader.next() catch _ { fail Refusal.broken_at(reader.row_number - rows_before) }
    if not has_next { return list }

    // Even a line that's blank once it's trimmed may have had a break.
    number = reader.row_number - rows_before
    if has_line_break(reader) { list.lines_with_breaks.push(number) }
    cells = cells_of(reader) else continue
    if list.rows.size == max_lines { fail Refusal.too_long }
    list.rows.push(Row { number, cells })
  }
}

// Only the headings decide, so that the order of the other lines can't. A heading may have a comma
// or a semicolon in it, but hardly a tab.
fn separator_of(text: Str) -> csv.Separator {
  if count_headings(text, '\t') >= min_columns { return '\t' }
  if count_headings(text, ';') >= count_headings(text, ',') { ';' } else { ',' }
}

// It's zero if they can't be split at this separator.
fn count_headings(text: Str, separator: csv.Separator) -> Int {
  strict = csv.repair(text, separator, leniency)
  var reader = csv.reader(strict, separator)
  (read_headings(edit reader) catch _ { return 0 }).size
}

// They're the first line that isn't blank, and the reader is left at that line.
fn read_headings(edit reader: csv.Reader) -> List<Text> fails csv.ParseError {
  while reader.next() {
    if cells_of(reader) is some(cells) { return cells }
  }

  []
}

// Returns none for a blank line, which a spreadsheet saves as a row of separators.
fn cells_of(reader: csv.Reader) -> List<Text>? {
  cells = reader.row.map(cell => Text(unicode.trim(cell)))
  if cells.all(cell => cell.is_empty()) { none } else { cells }
}

fn has_line_break(reader: csv.Reader) -> Bool {
  reader.row.any(cell => cell.has('\n') or cell.has('\r'))
}
