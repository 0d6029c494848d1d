// A scene starts on Monday, March 1, 2027, so its days are given by their number in that month.
import time { Date }
import ../stays { StayDetails }

pub fn march(day: Int) -> Date { Date.of(2027, 3, day) else panic("March has no such day") }

pub fn in_march(room: Str, check_in: Int, check_out: Int) -> StayDetails {
  StayDetails { room, check_in: march(check_in), check_out: march(check_out) }
}
