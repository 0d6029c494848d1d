// Reading room names as a supervisor types them, and putting them in order.
import unicode

const max_name_size = 12
const max_range_size = 200

// Reads a list such as "101-103, 12a, Loft". Returns none if any part of it makes no sense.
pub fn parse_list(typed: Str) -> List<Text>? {
  var names = List<Text>()
  for piece in typed.split(',') {
    if piece.is_blank() { continue }
    names.append(try parse_piece(unicode.trim(piece)))
  }

  if names.is_empty() { none } else { names }
}

fn parse_piece(piece: Str) -> List<Text>? {
  (start, end) = piece.replace("–", "-").cut('-')
  if unicode.trim(start).parse_digits(10) is some(first) and end is some(rest) {
    if unicode.trim(rest).parse_digits(10) is some(last) {
      return numbered(first, last, unicode.trim(start).size)
    }
  }

  name = unicode.upper(piece)
  if name.char_count() > max_name_size { return none }
  [name]
}

// `width` keeps the zeros of a range such as 001-012.
fn numbered(first: Int, last: Int, width: Int) -> List<Text>? {
  if last < first or last - first >= max_range_size { return none }
  if max(width, "{last}".size) > max_name_size { return none }
  List.filled_by(last - first + 1, offset => (first + offset).zero_pad(width))
}

fn leading_digits(name: Str) -> Str { name[..name.bytes.skip(0, digits)] }

const digits = ascii_set("0123456789")

// Sorts 9 before 10, and named rooms after numbered ones.
pub fn sort_key(name: Str) -> (Int, Text) {
  (leading_digits(name).to_int() else Int.max_value(), name)
}

// The heading that a room is listed under.
pub fn floor_of(name: Str) -> Text {
  number = leading_digits(name).to_int() else return "Named rooms"
  if number < 100 { "Rooms" } else { "Floor {number / 100}" }
}

// Returns the floors that these rooms are on, in the order that they first come.
pub fn floors_of(names: [Text]) -> List<Text> {
  Map.of(names, name => (floor_of(name), true)).keys()
}
