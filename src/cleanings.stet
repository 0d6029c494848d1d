// Recording who did which room on which day.
import calls
import server/backend { Tx }
import ./access
import ./corrections
import ./hotel
import ./rooms
import ./sharing
import ./state { Change, State, TakeBack, Tick }

pub type Cleaning = sharing.Cleaning

// This takes the new value and isn't a toggle, so a screen that's out of date can't undo a tick.
export mutation set_done(edit db: State, edit tx: Tx, cleaning: Cleaning, is_done: Bool) {
  Cleaning { room, day, cleaner } = cleaning
  viewer = access.writer(tx)
  viewer.check_acts_for(db, cleaner)
  if db.cleanings.has((room, day, cleaner)) == is_done { return }

  rooms.check_exists(db, room)
  if db.stay_on(room, day) is some(stay) and viewer.lock_on(db, stay) is some(reason) {
    fail calls.forbidden(reason)
  }

  today = db.hotel.date_at(tx.now)
  is_late = cleaner == viewer.id and day < today
  if is_done {
    hotel.check_has_come(db, tx.now, day)
    viewer.check_may_tick(day, today)
    db.cleanings.put((room, day, cleaner), Tick { is_late })
  } else {
    db.cleanings.remove((room, day, cleaner))
    if cleaner == viewer.id { note_if_tipped(edit db, cleaning) }
  }

  if is_late and not is_done {
    db.late_take_backs.put((room, day, cleaner), TakeBack {})
  } else {
    db.late_take_backs.remove((room, day, cleaner))
  }

  change: Change = if is_done { :cleaning_added } else { :cleaning_removed }
  corrections.record(edit db, edit tx, cleaner, room, day, change)
}

// A tick shows its cleaner the stay's tips. This keeps anyone from ticking a room just to look, and
// then taking that back unnoticed.
fn note_if_tipped(edit db: State, cleaning: Cleaning) {
  Cleaning { room, day, cleaner } = cleaning
  if db.stay_on(room, day) is some(stay) and db.has_tip(stay) {
    db.taken_back.put((room, day, cleaner), Tick {})
  }
}
