// The ticks that people took back for themselves, which only a supervisor's sheet shows. There are
// two kinds, and one take-back may be both, either or neither.
//
// - A *tipped* one is from a stay that had a tip. A tick shows its cleaner the stay's tips, so they
//   may have ticked just to look. It's listed with that tip. Its record is never erased, and is
//   only hidden while the tick is back.
// - A *late* one is made after its day is over, as by someone who fished for a tip and found none.
//   It's counted in its day's week. Its record goes when the tick is put back.
import time { Date }
import unicode
import ../share/calendar { Week }
import ./account { Named }
import ./state { CleaningKey, LateTakeBack, State, TippedTakeBack }

// ## Tipped

pub fn record_if_tipped(edit db: State, key: CleaningKey) {
  (room, day, _) = key
  if db.stay_on(room, day) is some(stay) and db.has_tip(stay) {
    db.tipped_take_backs.put(key, TippedTakeBack {})
  }
}

// Returns those from this room and day whose ticks aren't back.
pub fn tipped_on(db: State, room: Str, day: Date) -> List<CleaningKey> {
  db.tipped_take_backs.all().under((room, day)).keys().filter(key => not db.cleanings.has(key))
}

// ## Late

pub fn record_late(edit db: State, key: CleaningKey) {
  db.late_take_backs.put(key, LateTakeBack {})
}

pub fn forget_late(edit db: State, key: CleaningKey) { db.late_take_backs.remove(key) }

pub data LateCount { person: Named, count: Int }

// Returns how many of this week's ticks each person took back late, for those who took back any.
pub fn late_in(db: State, week: Week) -> List<LateCount> {
  db.names.all()
    .keys()
    .map(id => LateCount {
      person: Named(db, id),
      count: db.late_take_backs.count_by(it => it.week, (week, id)),
    })
    .filter(it => it.count > 0)
    .sorted_by(it => unicode.lower(it.person.name))
}
