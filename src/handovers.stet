// Ticking off the cash that's handed in and paid out after a week is closed.
import calls { Seen }
import server/backend { Staff, Tx }
import ../share/calendar { Week }
import ../share/money { Money }
import ./state { Handover, Signature, State }

// A handover as a supervisor sees it. Below zero, `due` is to be handed in.
pub data Cash { week: Week, person_id: Text, due: Money, is_done: Bool }

pub fn Cash.new(week: Week, person_id: Str, saved: Handover) -> Cash {
  Cash { week, person_id, due: saved.due, is_done: saved.done is not none }
}

// If another supervisor has just ticked it off, this one is told, and so doesn't pay it again.
export mutation set_done(_: Staff, edit db: State, edit tx: Tx, seen: Seen<Cash>, is_done: Bool) {
  Cash { week, person_id, .. } = seen.value
  saved = db.handovers.get((week, person_id))
    else fail calls.not_found("Nothing is due. The week may have been reopened.")
  seen.check_unchanged(
    Cash(week, person_id, saved),
    "Someone has just changed this. Look again before any cash changes hands.",
  )

  done = if is_done { some(Signature { by: tx.user_id, at: tx.now }) } else { none }
  db.handovers.put((week, person_id), Handover { due: saved.due, done })
}

pub fn of_week(db: State, week: Week) -> List<Cash> {
  db.handovers.all().under(week).map(row => Cash(week, row.key().1, row.value()))
}

// The closed weeks in which some cash has still to change hands.
pub fn unfinished_weeks(db: State) -> List<Week> {
  weeks = db.handovers.all_by(it => it.outstanding).keys().map(((week, _)) => week)
  Map.of(weeks, week => (week, true)).keys().sorted()
}
