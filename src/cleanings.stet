// Recording who did which room on which day.
import calls
import server/backend { Tx }
import ./access
import ./corrections
import ./hotel
import ./rooms
import ./sharing
import ./state { Change, CleaningKey, State, Tick }
import ./take_backs

pub type Cleaning = sharing.Cleaning

// This takes the new value and isn't a toggle, so a screen that's out of date can't undo a tick.
export mutation set_done(edit db: State, edit tx: Tx, cleaning: Cleaning, is_done: Bool) {
  Cleaning { room, day, cleaner } = cleaning
  key: CleaningKey = (room, day, cleaner)
  viewer = access.writer(tx)
  viewer.check_acts_for(db, cleaner)
  if db.cleanings.has(key) == is_done { return }

  rooms.check_exists(db, room)
  if db.stay_on(room, day) is some(stay) and viewer.lock_on(db, stay) is some(reason) {
    fail calls.forbidden(reason)
  }

  today = db.hotel.date_at(tx.now)
  is_own = cleaner == viewer.id
  is_late = is_own and day < today
  take_backs.forget_late(edit db, key)  // Only a cleaning's latest change can be a late take-back.
  if is_done {
    hotel.check_has_come(db, tx.now, day)
    viewer.check_may_tick(day, today)
    db.cleanings.put(key, Tick { is_late })
  } else {
    db.cleanings.remove(key)
    if is_own { take_backs.record_if_tipped(edit db, key) }
    if is_late { take_backs.record_late(edit db, key) }
  }

  change: Change = if is_done { :cleaning_added } else { :cleaning_removed }
  corrections.record(edit db, edit tx, cleaner, room, day, change)
}
