// What the rules ask of a settled tip. These work from the saved rows and not from the code that
// shares a tip, so that a slip there can't change them too.
part of state

fn guard_shares(before: State, after: State, edit checks: saved_state.Checks) {
  are_earned = all_settled(before, after, (tip, payout) => {
    points = after.points_by_cleaner(payout.stay)
    after.stay_on(tip.room, tip.day) == payout.stay
      and payout.shares.all(share => points.has(share.cleaner))
  })

  checks.guard_rule("a tip goes only to those who cleaned that room during that stay", are_earned)

  are_complete = all_settled(before, after, (_, payout) => {
    cleaners = after.points_by_cleaner(payout.stay).keys()
    cleaners.all(cleaner => payout.shares.count(share => share.cleaner == cleaner) == 1)
  })

  checks.guard_rule("everyone who cleaned during a stay has one share of its tip", are_complete)

  are_fair = all_settled(before, after, (tip, payout) => {
    points = after.points_by_cleaner(payout.stay)
    whole = points.values().sum()
    payout.shares.all(
      share => points.get(share.cleaner) == share.points
        and (share.amount.units * whole - tip.amount.units * share.points).abs() < whole
    )
  })

  checks.guard_rule("a share goes by its cleanings, and the checkout counts double", are_fair)
}

// Tests each settled tip that this change saved.
fn all_settled(before: State, after: State, holds: fn(Tip, Payout) -> Bool) -> Bool {
  after.tips.all_changes(before.tips, (_, _, changed) => {
    tip = opened(changed else return true)
    holds(tip, tip.payout else return true)
  })
}

fn State.points_by_cleaner(self, stay: Stay) -> Map<Text, Int> {
  var points = Map<Text, Int>()
  in_room = @cleanings.all().after((stay.room, stay.check_in))
  for (_, day, cleaner) in in_room.through((stay.room, stay.check_out)).keys() {
    points.get_or_insert(cleaner, 0) += if day == stay.check_out { 2 } else { 1 }
  }

  points
}
