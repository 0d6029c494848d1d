// What each person is due for a week, and how it changes hands. These work from the saved rows, and
// not from the code that adds up a week, so that a slip there can't change them too.
part of state

fn cash_rules(before: State, after: State, edit tx: saved_state.Tx) {
  in_steps = after.ledgers.all_changes(before.ledgers, (_, old_row, new_row) => {
    is_one_step(old_row else Ledger {}, new_row else Ledger {})
  })

  var kept =
    tx.keeps_rule("a handover covers just what's left, and only the latest is undone", in_steps)
  proved require kept

  when_closed = after.ledgers.all_changes(before.ledgers, (key, old_row, new_row) => {
    (old_row else Ledger {}).handovers == (new_row else Ledger {}).handovers
      or (before.closed_weeks.has(key.0) and after.closed_weeks.has(key.0))
  })

  kept = tx.keeps_rule("cash is ticked off or undone only in a closed week", when_closed)
  proved require kept

  dues_stay_fixed = after.ledgers.all_changes(before.ledgers, (key, old_row, new_row) => {
    (old_row?.due else 0.00) == (new_row?.due else 0.00)
      or before.closed_weeks.has(key.0) != after.closed_weeks.has(key.0)
  })

  tx.guard_rule("what's due changes only as its week is closed or reopened", dues_stay_fixed)

  // Only a week that has been closed has ledgers, and reopening it keeps just those with handovers.
  none_skipped = after.closed_weeks.all_changes(before.closed_weeks, (week, _, closing) => {
    closing is none
      or after.ledgers.all().before(week).keys().all(key => after.closed_weeks.has(key.0))
  })

  tx.guard_rule("a reopened week with cash is closed again before any later one", none_skipped)
}

fn cash_invariants(before: State, after: State, edit checks: saved_state.Checks) {
  adds_to_zero = after.ledgers.all_changes(before.ledgers, (key, _, _) => {
    after.ledgers.all().under(key.0).values().sum(ledger => ledger.due) == 0.00
  })

  checks.guard_rule("what's handed in for a week is what's received", adds_to_zero)
  checks.guard_rule(
    "each person's cash is their shares less what they found",
    cash_matches_tips(before, after),
  )
}

// Whether the handovers are as they were, or the latest is gone, or a new one leaves nothing due.
fn is_one_step(was: Ledger, now: Ledger) -> Bool {
  (earlier, later) = (was.handovers, now.handovers)
  if later.size == earlier.size + 1 {
    return later[..earlier.size] == earlier and later.sum(handover => handover.amount) == now.due
  }

  later == earlier or (later.size == earlier.size - 1 and earlier[..later.size] == later)
}

fn cash_matches_tips(before: State, after: State) -> Bool {
  // Each week is added up once, however many of its rows changed, and not at all for a tick.
  var weeks = Set<Week>()
  for_each_change(before.ledgers, after.ledgers, (key, old_row, new_row) => {
    if old_row?.due != new_row?.due { _ = weeks.add(key.0) }
  })

  for_each_change(before.tips, after.tips, (_, old_tip, new_tip) => {
    if settled_week(old_tip) is some(week) { _ = weeks.add(week) }
    if settled_week(new_tip) is some(week) { _ = weeks.add(week) }
  })

  weeks.all(week => after.cash_matches_tips_in(week))
}

fn State.cash_matches_tips_in(self, week: Week) -> Bool {
  var unexplained = Map<Text, Money>()
  for row in @ledgers.all().under(week) { unexplained[row.key().1] = row.value().due }
  for stored in @tips.all_with_key(it => it.week, week).values() {
    tip = opened(stored)
    unexplained.get_or_insert(stored.owner, 0.00) += tip.amount
    for share in tip.payout?.shares else [] {
      unexplained.get_or_insert(share.cleaner, 0.00) -= share.amount
    }
  }

  unexplained.all((_, amount) => amount == 0.00)
}
