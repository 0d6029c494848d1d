// What the rules ask of a settled tip and a closed week. These work from the saved rows, and not
// from the code that shares a tip or adds up a week, so that a slip there can't change them too.
part of state

// ## Shares

fn guard_shares(before: State, after: State, edit checks: saved_state.Checks) {
  are_earned = all_settled(before, after, (tip, payout) => {
    points = after.points_by_cleaner(payout.stay)
    after.stay_on(tip.room, tip.day) == payout.stay
      and payout.shares.all(share => points.has(share.cleaner))
  })

  checks.guard_rule("a tip goes only to those who cleaned that room during that stay", are_earned)

  are_complete = all_settled(before, after, (_, payout) => {
    cleaners = after.points_by_cleaner(payout.stay).keys()
    cleaners.all(cleaner => payout.shares.count(share => share.cleaner == cleaner) == 1)
  })

  checks.guard_rule("everyone who cleaned during a stay has one share of its tip", are_complete)

  are_fair = all_settled(before, after, (tip, payout) => {
    points = after.points_by_cleaner(payout.stay)
    whole = points.values().sum()
    payout.shares.all(
      share => points.get(share.cleaner) == share.points
        and (share.amount.units * whole - tip.amount.units * share.points).abs() < whole
    )
  })

  checks.guard_rule("a share goes by its cleanings, and the checkout counts double", are_fair)
}

// Tests each settled tip that this change saved.
fn all_settled(before: State, after: State, holds: fn(Tip, Payout) -> Bool) -> Bool {
  after.tips.all_changes(before.tips, (_, _, changed) => {
    tip = opened(changed else return true)
    holds(tip, tip.payout else return true)
  })
}

fn State.points_by_cleaner(self, stay: Stay) -> Map<Text, Int> {
  var points = Map<Text, Int>()
  in_room = @cleanings.all().after((stay.room, stay.check_in))
  for (_, day, cleaner) in in_room.through((stay.room, stay.check_out)).keys() {
    points.get_or_insert(cleaner, 0) += if day == stay.check_out { 2 } else { 1 }
  }

  points
}

// ## Cash

fn cash_matches_tips(before: State, after: State) -> Bool {
  // Each week is added up once, however many of its rows changed, and not at all for a tick.
  var weeks = Set<Week>()
  _ = after.ledgers.all_changes(before.ledgers, (key, old_row, new_row) => {
    if old_row?.due != new_row?.due { _ = weeks.add(key.0) }
    true
  })

  _ = after.tips.all_changes(before.tips, (_, old_tip, new_tip) => {
    if settled_week(old_tip) is some(week) { _ = weeks.add(week) }
    if settled_week(new_tip) is some(week) { _ = weeks.add(week) }
    true
  })

  weeks.all(week => after.cash_matches_tips_in(week))
}

fn State.cash_matches_tips_in(self, week: Week) -> Bool {
  var unexplained = Map<Text, Money>()
  for row in @ledgers.all().under(week) { unexplained[row.key().1] = row.value().due }
  for stored in @tips.all_with_key(it => it.week, week).values() {
    tip = opened(stored)
    unexplained.get_or_insert(stored.owner, 0.00) += tip.amount
    for share in tip.payout?.shares else [] {
      unexplained.get_or_insert(share.cleaner, 0.00) -= share.amount
    }
  }

  unexplained.all((_, amount) => amount == 0.00)
}

fn settled_week(stored: Private<Tip>?) -> Week? { opened(try stored).payout?.week }

// ## Weeks

fn guard_closing(before: State, after: State, edit tx: saved_state.Tx) {
  are_over = after.closed_weeks.all_changes(before.closed_weeks, (week, _, closing) => {
    closing is none or (week == week.monday() and week < after.hotel.date_at(tx.now).monday())
  })

  tx.guard_rule("a week is closed only once it's over", are_over)

  in_own_weeks =
    all_settled(before, after, (_, payout) => payout.week == before.week_for(payout.stay))
  tx.guard_rule("a tip is settled in the week that it counts in", in_own_weeks)

  none_missed = after.closed_weeks.all_changes(before.closed_weeks, (week, _, closing) => {
    closing is none or after.tips.all_with_key(it => it.unsettled, true).values().all(stored => {
      tip = opened(stored)
      stay = after.stay_on(tip.room, tip.day) else return true
      before.week_for(stay) > week or after.points_by_cleaner(stay).size == 0
    })
  })

  tx.guard_rule("closing a week settles every tip that counts in it or before it", none_missed)

  // Only a week that has been closed has ledgers, and reopening it keeps just those with handovers.
  none_skipped = after.closed_weeks.all_changes(before.closed_weeks, (week, _, closing) => {
    closing is none
      or after.ledgers.all().before(week).keys().all(key => after.closed_weeks.has(key.0))
  })

  tx.guard_rule("a reopened week with cash is closed again before any later one", none_skipped)
}
