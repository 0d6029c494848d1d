// Closing a week, and the tips that it settles. These work from the saved rows, and not from the
// code that shares a tip, so that a slip there can't change them too.
part of state

// ## What's settled stays so

fn settled_rules(before: State, after: State, edit tx: saved_state.Tx) {
  tx.guard_rule(
    "a settled tip changes only if its week is reopened",
    tips_stay_settled(before, after),
  )
  tx.guard_rule("a settled stay and its cleanings don't change", stays_stay_settled(before, after))
}

fn tips_stay_settled(before: State, after: State) -> Bool {
  none_left_behind = after.closed_weeks.all_changes(before.closed_weeks, (week, _, closing) => {
    closing is not none or after.tips.count_by(it => it.week, week) == 0
  })

  none_left_behind and after.tips.all_changes(before.tips, (_, old_tip, new_tip) => {
    match (settled_week(old_tip), settled_week(new_tip)) {
      (none, none) => true
      (none, some(week)) => after.closed_weeks.has(week) and not before.is_closed(week)
      (some(week), none) => not after.is_closed(week)
      (some(_), some(_)) => false
    }
  })
}

fn stays_stay_settled(before: State, after: State) -> Bool {
  after.stays.all_old_rows(before.stays, stay => not after.has_settled_tip(stay))
    and after.cleanings.all_changes(before.cleanings, (key, _, _) => {
      stay = after.stay_on(key.0, key.1) else return true
      not after.has_settled_tip(stay)
    })
}

fn settled_week(stored: Private<Tip>?) -> Week? { opened(try stored).payout?.week }

// ## Closing a week

fn closing_rules(before: State, after: State, edit tx: saved_state.Tx) {
  are_over = after.closed_weeks.all_changes(before.closed_weeks, (week, _, closing) => {
    closing is none or (week == week.monday() and week < after.hotel.date_at(tx.now).monday())
  })

  tx.guard_rule("a week is closed only once it's over", are_over)

  in_own_weeks =
    all_settled(before, after, (_, payout) => payout.week == before.week_for(payout.stay))
  tx.guard_rule("a tip is settled in the week that it counts in", in_own_weeks)

  none_missed = after.closed_weeks.all_changes(before.closed_weeks, (week, _, closing) => {
    closing is none or after.tips.all_with_key(it => it.unsettled, true).values().all(stored => {
      tip = opened(stored)
      stay = after.stay_on(tip.room, tip.day) else return true
      before.week_for(stay) > week or after.points_by_cleaner(stay).size == 0
    })
  })

  tx.guard_rule("closing a week settles every tip that counts in it or before it", none_missed)
}

// ## Shares

fn share_invariants(before: State, after: State, edit checks: saved_state.Checks) {
  are_earned = all_settled(before, after, (tip, payout) => {
    points = after.points_by_cleaner(payout.stay)
    after.stay_on(tip.room, tip.day) == payout.stay
      and payout.shares.all(share => points.has(share.cleaner))
  })

  checks.guard_rule("a tip goes only to those who cleaned that room during that stay", are_earned)

  are_complete = all_settled(before, after, (_, payout) => {
    cleaners = after.points_by_cleaner(payout.stay).keys()
    cleaners.all(cleaner => payout.shares.count(share => share.cleaner == cleaner) == 1)
  })

  checks.guard_rule("everyone who cleaned during a stay has one share of its tip", are_complete)

  are_fair = all_settled(before, after, (tip, payout) => {
    points = after.points_by_cleaner(payout.stay)
    whole = points.values().sum()
    payout.shares.all(
      share => points.get(share.cleaner) == share.points
        and (share.amount.units * whole - tip.amount.units * share.points).abs() < whole
    )
  })

  checks.guard_rule("a share goes by its cleanings, and the checkout counts double", are_fair)
}

// Tests each settled tip that this change saved.
fn all_settled(before: State, after: State, holds: fn(Tip, Payout) -> Bool) -> Bool {
  after.tips.all_changes(before.tips, (_, _, changed) => {
    tip = opened(changed else return true)
    holds(tip, tip.payout else return true)
  })
}

fn State.points_by_cleaner(self, stay: Stay) -> Map<Text, Int> {
  var points = Map<Text, Int>()
  in_room = @cleanings.all().after((stay.room, stay.check_in))
  for (_, day, cleaner) in in_room.through((stay.room, stay.check_out)).keys() {
    points.get_or_insert(cleaner, 0) += if day == stay.check_out { 2 } else { 1 }
  }

  points
}
