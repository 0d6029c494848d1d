expect parse_list("101-103, 12a ,Loft,") == ["101", "102", "103", "12A", "LOFT"]
expect parse_list("008 – 010") == ["008", "009", "010"]
expect parse_list("B-2") == ["B-2"]

test "a list that makes no sense is refused whole" {
  expect parse_list(each("", " , ", "101, 110-105", "1-5000", "the one by the lift")) is none
}

test "whatever is typed, each name is short and isn't blank" (typed: Text) {
  for name in parse_list(typed) else [] { expect not name.is_blank() and name.char_count() <= 12 }
}

test "rooms are in the order of their numbers, by floor" {
  rooms: List<Text> = ["LOFT", "1001", "201", "12A", "9", "202"]
  in_order = rooms.sorted_by(name => sort_key(name))
  expect in_order == ["9", "12A", "201", "202", "1001", "LOFT"]
  expect floors_of(in_order) == ["Rooms", "Floor 2", "Floor 10", "Named rooms"]
}
