// Ticking off the cash that's handed in and paid out after a week is closed.
import calls { Seen }
import server/backend { Staff, Tx }
import ../share/calendar { Week }
import ../share/money { Money }
import ./corrections
import ./state { Handover, Ledger, Signature, State }

// A closed week's ledger as a supervisor sees it. An amount below zero is handed in.
pub data Cash { week: Week, person_id: Text, handovers: List<Money>, left: Money, revision: Text }

fn Cash.new(week: Week, person_id: Str, ledger: Ledger) -> Cash {
  Cash {
    week,
    person_id,
    handovers: ledger.handovers.map(it => it.amount),
    left: ledger.left(),
    revision: ledger.revision,
  }
}

export mutation tick_off(_: Staff, edit db: State, edit tx: Tx, seen: Seen<Cash>) {
  var ledger = ledger_as_seen(db, seen)
  amount = ledger.left()
  if amount == 0.00 { fail calls.invalid("Nothing is left to tick off.") }
  ledger.handovers.push(Handover { amount, signed: Signature { by: tx.user_id, at: tx.now } })
  ledger.revision = tx.new_id()
  save(edit db, seen.value.week, seen.value.person_id, ledger)
}

export mutation undo(_: Staff, edit db: State, edit tx: Tx, seen: Seen<Cash>) {
  Cash { week, person_id, .. } = seen.value
  var ledger = ledger_as_seen(db, seen)
  latest = ledger.handovers.pop() else fail calls.invalid("No cash has changed hands.")
  ledger.revision = tx.new_id()
  save(edit db, week, person_id, ledger)
  corrections.record_undo(edit db, edit tx, person_id, week, latest.amount)
}

// If another supervisor has just ticked it off, this one is told, and so doesn't pay it again.
fn ledger_as_seen(db: State, seen: Seen<Cash>) -> Ledger {
  Cash { week, person_id, .. } = seen.value
  ledger = db.ledgers.get((week, person_id))
    else fail calls.not_found("Nothing is due. The week may have been reopened.")
  if not db.closed_weeks.has(week) {
    fail calls.invalid("That week has been reopened. Close it again first.")
  }

  seen.check_unchanged(
    Cash(week, person_id, ledger),
    "Someone has just changed this. Look again before any cash changes hands.",
  )

  ledger
}

// Whatever has changed hands is kept.
pub fn set_due(edit db: State, week: Week, person_id: Str, due: Money) {
  save(edit db, week, person_id, Ledger { ..db.ledger(week, person_id), due })
}

// An empty ledger isn't kept, so each one in an open week has handovers.
fn save(edit db: State, week: Week, person_id: Str, take ledger: Ledger) {
  if ledger.due == 0.00 and ledger.handovers.is_empty() {
    db.ledgers.remove((week, person_id))
  } else {
    db.ledgers.put((week, person_id), ledger)
  }
}

// An open week has nothing to tick off or undo.
pub fn of_week(db: State, week: Week) -> List<Cash> {
  if not db.is_closed(week) { return [] }
  db.ledgers.all().under(week).map(row => Cash(week, row.key().1, row.value()))
}

// The closed weeks in which some cash has still to change hands.
pub fn unfinished_weeks(db: State) -> List<Week> {
  weeks = db.ledgers.all_by(it => it.outstanding).keys().map(((week, _)) => week)
  Map.of(weeks, week => (week, true)).keys().filter(week => db.is_closed(week)).sorted()
}
