// Reading the dates in the front desk's list.
import time { Date }
import unicode

pub table DateOrder | label: Str {
  day_first         | "Day first, as in 31/03/2027"
  month_first       | "Month first, as in 03/31/2027"
}

// Returns none if the cell isn't a date, or if it takes an order to read it and there's none.
pub fn read_date(cell: Str, order: DateOrder?) -> Date? {
  end = cell.bytes.skip(0, date_characters)
  (written, rest) = (cell[..end], cell[end..])
  if not rest.is_empty() and not is_time(rest) { return none }
  if Date.parse(written) is some(date) { return date }

  [first, second, year] =
    written.split(if written.has('/') { '/' } else { '.' }).list() else return none
  if first.size > 2 or second.size > 2 or year.size != 4 { return none }
  (day, month) = match try order {
    :day_first => (first, second)
    :month_first => (second, first)
  }

  Date.of(try year.parse_digits(10), try month.parse_digits(10), try day.parse_digits(10))
}

// Even 13/03/2027 needs one, since the order is never guessed.
pub fn needs_order(cell: Str) -> Bool {
  read_date(cell, none) is none and DateOrder.all.any(order => read_date(cell, order) is not none)
}

const digits = ascii_set("0123456789")
const date_characters = ascii_set("0123456789-/.")

// Whether what follows a date begins as a time does, as in " 15:00", "T15:00:00Z" or ", 3 PM".
fn is_time(rest: Str) -> Bool {
  clock = unicode.trim(rest.strip_prefix("T") else rest.strip_prefix(",") else rest).lower_ascii()
  hour_size = clock.bytes.skip(0, digits)
  after_hour = unicode.trim(clock[hour_size..])
  1 <= hour_size <= 2 and [":", ".", "h", "am", "pm"].any(mark => after_hour.starts_with(mark))
}
