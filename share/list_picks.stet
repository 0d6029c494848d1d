// Which of a list's columns the supervisor picks, and the lines that the server is then sent.
import json { Json }
import time { Date }
import unicode
import ./list_dates { DateOrder, needs_order, read_date }
import ./stay_list { StayList, max_lines }

// A date is none if it couldn't be read.
pub data Line {
  number: Int,
  room: Text,
  arrival: Date?,
  departure: Date?,
  is_cancelled: Bool,
  has_extra_cells: Bool,
}

// Its cells may have moved, and put part of a guest's name in a picked column. So none is sent.
fn Line.with_extra_cells(number: Int) -> Line {
  Line {
    number,
    room: "",
    arrival: none,
    departure: none,
    is_cancelled: false,
    has_extra_cells: true,
  }
}

pub type Lines = List<Line> where it.size <= max_lines, "A list can have up to 5,000 lines."

// The columns are positions in one list.
pub data Picks { room: Int?, arrival: Int?, departure: Int?, status: Int?, order: DateOrder? }

pub type Unpicked = room | arrival | departure | order

pub fn Picks.lines(self, list: StayList) -> Lines fails Unpicked {
  room = @room else fail Unpicked.room
  arrival = @arrival else fail Unpicked.arrival
  departure = @departure else fail Unpicked.departure
  list.rows.map(row => {
    if list.has_extra_cells(row) { return Line.with_extra_cells(row.number) }
    if @order is none and (needs_order(row.cell(arrival)) or needs_order(row.cell(departure))) {
      fail Unpicked.order
    }

    Line {
      number: row.number,
      room: row.cell(room),
      arrival: read_date(row.cell(arrival), @order),
      departure: read_date(row.cell(departure), @order),
      is_cancelled: @status is some(status) and cancellations.has(plainly(row.cell(status))),
      has_extra_cells: false,
    }
  })
}

const cancellations: List<Text> = ["cancelled", "canceled", "no show", "no-show"]

fn plainly(cell: Str) -> Text { unicode.lower(unicode.words(cell).join(" ")) }

// ## Offering the same picks again

// Only the start of a heading is kept, since every change to the store copies the last picks.
const max_heading_size = 200

pub type Heading = Text where it.size <= max_heading_size

fn key_of(heading: Str) -> Heading { plainly(heading).first_bytes(max_heading_size) }

// A column goes by its heading, since it may have moved. `twins_before` have the same heading.
pub data Column { heading: Heading, twins_before: Int = 0 }

pub data LastPicks {
  room: Column? = none,
  arrival: Column? = none,
  departure: Column? = none,
  status: Column? = none,
  left_out_status: Bool = false,  // Its list had a column headed Status, which wasn't picked.
  order: DateOrder? = none,
}

// All of it is the supervisors' to see and set.
pub LastPicks is Json

pub fn Picks.to_keep(self, headings: [Text]) -> LastPicks {
  keys = headings.map(heading => key_of(heading))
  LastPicks {
    room: column_at(keys, @room),
    arrival: column_at(keys, @arrival),
    departure: column_at(keys, @departure),
    status: column_at(keys, @status),
    left_out_status: @status is none and keys.has("status"),
    order: @order,
  }
}

pub fn LastPicks.offer(self, headings: [Text]) -> Picks {
  keys = headings.map(heading => key_of(heading))
  Picks {
    room: position_of(keys, @room) else keys.find("room"),
    arrival: position_of(keys, @arrival) else keys.find("arrival"),
    departure: position_of(keys, @departure) else keys.find("departure"),
    status: if @left_out_status {
      none
    } else {
      position_of(keys, @status) else keys.find("status")
    },
    order: @order,
  }
}

fn column_at(keys: [Heading], position: Int?) -> Column? {
  at = try position
  Column { heading: keys[at], twins_before: keys[..at].count(key => key == keys[at]) }
}

fn position_of(keys: [Heading], column: Column?) -> Int? {
  Column { heading, twins_before } = try column
  var twins = List<Int>()
  for at, key in keys {
    if key == heading { twins.push(at) }
  }

  twins.get(twins_before)
}
