// A supervisor's view of one week in every room.
import time { Date }
import server/backend { Now, Staff }
import ../share/calendar { Week, sunday_of }
import ./rooms
import ./state { State }
import ./stays { ShownStay, StayDetails }

pub data Board { week: Week, today: Date, rooms: List<RoomWeek> }
pub data RoomWeek { key room: Text, stays: List<ShownStay> }

// `day` is any day of the week to show, or none for today.
export query week_of(_: Staff, db: State, now: Now, day: Date?) -> Board {
  today = db.hotel.date_at(now)
  week = (day else today).monday()
  Board { week, today, rooms: rooms.in_order(db).map(room => room_week(db, room, week)) }
}

fn room_week(db: State, room: Str, week: Week) -> RoomWeek {
  stays = db.stays_between(room, week, sunday_of(week))
    .map(((id, stay)) => ShownStay { id, details: StayDetails(stay) })

  RoomWeek { room, stays }
}
