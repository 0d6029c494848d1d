// A supervisor's view of one week in every room.
import time { Date }
import server/backend { Now, Staff }
import ../share/calendar { Week, days_of, sunday_of }
import ../share/money { Currency, Money }
import ./access { Viewer }
import ./account
import ./last_import { LastImport }
import ./rooms
import ./state { State }
import ./stays { ShownStay, StayDetails }

pub data Board {
  week: Week,
  today: Date,
  currency: Currency,
  rooms: List<RoomWeek>,
  last_import: LastImport?,
}

pub data RoomWeek { key room: Text, stays: List<ShownStay>, mornings: List<Morning> }

// What was recorded in a room on one day. It isn't `in_a_stay` if it counts for no guest.
pub data Morning { key day: Date, cleaners: List<Text>, tips: Money, in_a_stay: Bool }

// `day` is any day of the week to show, or none for today.
export query week_of(staff: Staff, db: State, now: Now, day: Date?) -> Board {
  viewer = access.supervisor(staff)
  today = db.hotel.date_at(now)
  week = (day else today).monday()
  Board {
    week,
    today,
    currency: db.hotel.currency,
    rooms: rooms.in_order(db).map(room => room_week(db, viewer, room, week)),
    last_import: last_import.shown(db),
  }
}

fn room_week(db: State, viewer: Viewer, room: Str, week: Week) -> RoomWeek {
  stays = db.stays_between(room, week, sunday_of(week))
  RoomWeek {
    room,
    stays: stays.map(((id, stay)) => ShownStay(db, id, stay)),
    mornings: days_of(week).filter_map(day => morning(db, viewer, room, day)),
  }
}

fn morning(db: State, viewer: Viewer, room: Str, day: Date) -> Morning? {
  cleanings = db.cleanings_on(room, day)
  tips = viewer.tips(db, db.tips.all_with_key(it => it.place, (room, day)).keys())
  if cleanings.is_empty() and tips.is_empty() { return none }
  Morning {
    day,
    cleaners: cleanings.map(cleaning => account.name_of(db, cleaning.cleaner)).sorted(),
    tips: tips.sum(found => Money(found.tip.amount)),
    in_a_stay: db.stay_on(room, day) is not none,
  }
}
