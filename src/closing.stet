// Closing a week, which fixes its shares, and reopening one to put a mistake right.
import calls { Seen }
import time { Date }
import server/backend { Staff, Tx }
import server/private_rows { Private }
import ../share/calendar { Week, in_words, sunday_of }
import ./access { FoundTip, Viewer }
import ./handovers
import ./sheet { Totals }
import ./state { Payout, Signature, State, Tip }
import ./week_tips { WeekTips }

pub type Stage =
  | running       // Its Sunday isn't over.
  | behind(Week)  // This earlier week has to be closed first.
  | ready
  | closed(may_reopen: Bool)

pub fn stage_of(db: State, viewer: Viewer, week: Week, today: Date) -> Stage {
  if db.is_closed(week) { return :closed(db.last_closed() == week) }

  if week_tips.open_weeks(db, viewer).keys().min() is some(first)
      and first < min(week, today.monday()) {
    return :behind(first)
  }

  if today <= sunday_of(week) { :running } else { :ready }
}

// The supervisor agrees to the totals that they saw, so a tip or a tick that came since stops this.
export mutation close(staff: Staff, edit db: State, edit tx: Tx, seen: Seen<Totals>) {
  claim db.has_handovers_of(old db)

  (viewer, week) = (access.supervisor(staff), seen.value.week.monday())
  match stage_of(db, viewer, week, db.hotel.date_at(tx.now)) {
    :running => fail calls.invalid("A week can't be closed until its Sunday is over.")
    :behind(first) => fail calls.invalid("Close the week of {in_words(first)} first.")
    :closed(_) => fail calls.invalid("That week has been closed already.")
    :ready => {}
  }

  tips = WeekTips(db, viewer, week)
  seen.check_unchanged(
    Totals(db, week, tips),
    "The figures have changed since you saw them. Check them, and close the week again.",
  )

  db.closed_weeks.insert(week, Signature { by: tx.user_id, at: tx.now })
  for found in tips.counted { save_payout(edit db, found, found.standing.payout()) }
  for person_id, balance in tips.balances() {
    invariant db.has_handovers_of(old db)

    handovers.set_due(edit db, week, person_id, balance.due())
  }
}

export mutation reopen(staff: Staff, edit db: State, week: Date) {
  claim db.has_handovers_of(old db)

  if not db.is_closed(week) { fail calls.invalid("That week is open already.") }
  if db.last_closed() != week {
    fail calls.invalid("Only the latest closed week can be reopened.")
  }

  for (_, person_id) in db.ledgers.all().under(week).keys() {
    invariant db.has_handovers_of(old db)

    handovers.set_due(edit db, week, person_id, 0.00)
  }

  tips = WeekTips(db, access.supervisor(staff), week)
  for found in tips.counted { save_payout(edit db, found, none) }
  db.closed_weeks.remove(week)
}

fn save_payout(edit db: State, found: FoundTip, payout: Payout?) {
  db.tips.put(found.id, Private(found.finder_id, Tip { ..found.tip, payout }))
}
