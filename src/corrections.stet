// The notes that tell someone what a supervisor has changed in their records.
import time { Date }
import server/backend { Tx }
import server/private_rows { Private }
import ../share/calendar { Week }
import ../share/money { Money }
import ./access { Viewer }
import ./account
import ./state { Change, Correction, Signature, State }

// Leaves a note for `person_id`, unless they made the change themselves.
pub fn record(edit db: State, edit tx: Tx, person_id: Str, room: Str, day: Date, change: Change) {
  if person_id == tx.user_id { return }
  leave_note(edit db, edit tx, person_id, room, day, change)
}

// Even a supervisor's undo of their own cash leaves a note, since nothing else is left of it.
pub fn record_undo(edit db: State, edit tx: Tx, person_id: Str, week: Week, amount: Money) {
  leave_note(edit db, edit tx, person_id, none, week, :handover_undone(amount))
}

fn leave_note(
  edit db: State,
  edit tx: Tx,
  person_id: Str,
  take room: Text?,
  day: Date,
  change: Change,
) {
  correction = Correction { room, day, change, signed: Signature { by: tx.user_id, at: tx.now } }
  db.corrections.insert((person_id, tx.new_id()), Private(person_id, correction))
}

pub data Notice { by: Text, room: Text?, day: Date, change: Change }

// A change to an earlier week is also listed in the week that it was made, where it will be seen.
pub fn in_week(db: State, viewer: Viewer, person_id: Str, week: Week) -> List<Notice> {
  viewer.corrections_to(db, person_id)
    .filter(it => it.day.monday() == week or db.hotel.date_at(it.signed.at).monday() == week)
    .map(correction => Notice(db, correction))
}

fn Notice.new(db: State, correction: Correction) -> Notice {
  Correction { room, day, change, signed } = correction
  Notice { by: account.name_of(db, signed.by), room, day, change }
}
