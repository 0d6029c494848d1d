// The ticks, tips and stays that people enter.
part of state

fn entry_rules(before: State, after: State, edit tx: saved_state.Tx) {
  tx.guard_rule(
    "a tip's currency never changes",
    after.hotel.currency == before.hotel.currency or not before.has_money(),
  )

  tx.guard_rule(
    "nothing is recorded for a day that hasn't come",
    have_happened(before, after, tx.now),
  )
  tx.guard_rule(
    "a stay that's changed or removed no longer counts as imported",
    after.stays.all_old_rows(before.stays, stay => not after.imported_stays.has(stay)),
  )
}

fn entry_invariants(before: State, after: State, edit checks: saved_state.Checks) {
  are_apart = after.stays.all_changes(before.stays, (id, _, changed) => {
    stay = changed else return true
    after.stay_in_the_way(id, stay) is none
  })

  checks.guard_rule("no two stays in a room share a night", are_apart)
}

fn have_happened(before: State, after: State, now: Moment) -> Bool {
  after.cleanings.all_changes(before.cleanings, (key, _, tick) => {
    tick is none or key.1 <= after.hotel.date_at(now)
  })
    and after.tips.all_new_values(
      before.tips,
      stored => opened(stored).day,
      day => day <= after.hotel.date_at(now),
    )
}
