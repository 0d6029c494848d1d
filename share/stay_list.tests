fn numbered(list: StayList) -> List<Text> {
  list.rows.map(row => "{row.number}: {row.cells.join("|")}")
}

test "cells are split at commas, semicolons or tabs, however the lines end" {
  (mark, between, end) = (each("", "\u{feff}"), each(",", ";", "\t"), each("\n", "\r\n", "\r"))
  lines: List<List<Text>> = [
    [`"Guest; or, party"`, " Room ", "Arrival", "Status"],
    [` "Li, ""Jo""; Dr" `, "\u{a0}101", "", `"In house"`],
    [`Jo "JJ" Li`, "102", "1.3.2027"],
  ]

  list = split(mark + lines.map(cells => cells.join(between)).join(end) + each("", end))
  expect list.headings == ["Guest; or, party", "Room", "Arrival", "Status"]
  expect numbered(list) == [`2: Li, "Jo"; Dr|101||In house`, `3: Jo "JJ" Li|102|1.3.2027`]
  expect list.rows[1].cell(3) == ""
}

test "a heading may have another separator in it" {
  first_line = each(
    "Last, first, title, party;Room;In;Out",
    "Guest; party; notes,Room,In,Out",
    "Last, first, title; party, notes, more\tRoom\tIn\tOut",
  )

  expect split(first_line).headings[1..].join(" ") == "Room In Out"
}

expect numbered(split("a\tb\tc\n\t\"x\"\t\n\t\t\"y\"")) == ["2: |x|", "3: ||y"]

test "blank lines are passed over, and lines are numbered from the headings" {
  list = split("\n  \n,,\na,b,c\n1,2,3\n\n , ,\n\"two\nlines\",5,6\n7,8,9\n\n")
  expect list.headings == ["a", "b", "c"]
  expect numbered(list) == ["2: 1|2|3", "5: two\nlines|5|6", "6: 7|8|9"]
}

test "a list that can't be split into cells is refused whole" {
  expect split("\na,b,c\n1,2,3\n\"4,5,6\n7,8,9") fails Refusal.broken_at(3)
  expect split("\"a,b,c") fails Refusal.broken_at(1)
  expect split("a,b,c\n\"1\"2,3,4") fails Refusal.broken_at(2)
  expect split("a,b,c\n\"two\nlines\",2,3\n\n\"4,5,6") fails Refusal.broken_at(4)
  expect split(
    each("", " \n", "Room Arrival Departure", "a|b|c", "a,b\n1,2,3")
  ) fails Refusal.too_few_columns
}

test "a list has up to 5,000 lines, not counting blank ones" {
  expect split("a,b,c\n" + "1,2,3\n\n,,\n".repeat(5_000)).rows.size == 5_000
  expect split("a,b,c\n" + "1,2,3\n".repeat(5_001)) fails Refusal.too_long
}

test "whatever a spreadsheet saves reads back" (rows: List<(Text, Text, Text)>) {
  var writer = csv.Writer.for_programs(each(',', ';', '\t'))
  writer.write_row(["a", "b", "c", "d"])
  for (a, b, c) in rows { writer.write_row([a, b, c, "101"]) }
  expect split(writer.take_text()).rows.map(row => row.cells.join("|"))
    == rows.map(((a, b, c)) => "{unicode.trim(a)}|{unicode.trim(b)}|{unicode.trim(c)}|101")
}

table Cell | typed: Str {
  empty    | ""
  plain    | "Jo"
  quoted   | `"Jo"`
  ditto    | `"`
  opening  | `"VIP`
  closing  | `55"`
}

test "no line goes missing without a warning, wherever the quotation marks are" (
  notes: List<(Cell, Cell)>,
) {
  (between, end) = (each(",", ";", "\t"), each("\n", "\r\n", "\r"))
  var text = ["a", "b", "c"].join(between)
  for at, (first, last) in notes {
    text.add("{end}{first.typed}{between}(room {at + 2}){between}{last.typed}")
  }

  list = split(text) catch _ { return }  // A refusal is no secret.
  expect list.lines_with_breaks.is_empty() == (list.rows.size == notes.size)

  // The first warning is of the very line that swallowed the next.
  runs_on = list.rows.first_where(row => row.cells.join("").contains("(room {row.number + 1})"))
  expect list.lines_with_breaks.first() == runs_on?.number
}

test "just the lines with a break inside quotes are warned of, even blank ones" (
  rows: List<(Text, Text)>,
) {
  (line_break, padding) = (each("\n", "\r\n", "\r"), each("", "x"))
  cell = "{padding}{line_break}{padding}"
  var writer = csv.Writer.for_programs(',')
  writer.write_row(["a", "b", cell])
  writer.write_row(["", "", "", cell])
  var expected: List<Int> = [1, 2]
  for at, (a, b) in rows {
    writer.write_row([a, b])
    if (a + b).has('\n') or (a + b).has('\r') { expected.push(at + 3) }
  }

  expect split(each("", "\r\n,,\r\n") + writer.take_text()).lines_with_breaks == expected
}

test "a file is read in the encodings that spreadsheets save" {
  expect text_of_file("Zoë".bytes) == "Zoë" and text_of_file(['Z', 'o', 0xeb]) == "Zoë"
  expect text_of_file([0xff, 0xfe, 'Z', 0, 0x41, 0x01]) == "\u{feff}ZŁ"
  expect text_of_file([0xfe, 0xff, 0, 'Z', 0x01, 0x41]) == "\u{feff}ZŁ"
  expect text_of_file(['P', 'K', 3, 4, 20, 0]) is none
}
