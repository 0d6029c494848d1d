// What has to be on record for a supervisor's sheet: take-backs, late ticks and removed tips.
part of state

fn take_back_rules(before: State, after: State, edit tx: saved_state.Tx) {
  none_erased =
    after.tipped_take_backs.all_changes(before.tipped_take_backs, (_, _, row) => row is not none)
  var kept = tx.keeps_rule("a tick that was taken back stays on record", none_erased)
  proved require kept

  lateness_is_saved = after.cleanings.all_changes(before.cleanings, (key, _, changed) => {
    is_late = key.2 == tx.user_id and key.1 < after.hotel.date_at(tx.now)
    tick = changed else return after.late_take_backs.has(key) == is_late
    tick.is_late == is_late and not after.late_take_backs.has(key)
  })

  follows_a_tick = after.late_take_backs.all_changes(before.late_take_backs, (key, _, _) => {
    after.cleanings.has(key) != before.cleanings.has(key)
  })

  kept = tx.keeps_rule(
    "a tick or a take-back is on record as late just if it is",
    lateness_is_saved and follows_a_tick,
  )
  proved require kept
}

fn removed_tip_rules(before: State, after: State, edit tx: saved_state.Tx) {
  removals_are_saved = after.tips.all_changes(before.tips, (id, old_tip, new_tip) => {
    new_tip is not none
      or old_tip?.owner != tx.user_id
      or after.removed_tips.get(id)?.owner == tx.user_id
  })

  kept = tx.keeps_rule(
    "a tip that its finder removes stays on record",
    removals_are_saved and after.removed_tips.all_old_rows(before.removed_tips, _ => false),
  )
  proved require kept

  tx.guard_rule(
    "a removed tip's record says just what it was, in the right week",
    removals_are_true(before, after, tx.user_id, tx.now),
  )
}

fn removals_are_true(before: State, after: State, user_id: Str, now: Moment) -> Bool {
  after.tips.all_changes(
    before.tips,
    (id, _, _) => has_right_record(before, after, id, user_id, now),
  )
    and after.removed_tips.all_changes(
      before.removed_tips,
      (id, _, _) => has_right_record(before, after, id, user_id, now),
    )
}

// Whether this change adds just the record that it should for this tip, which may be none. A finder
// who edited a tip would be removing the one that it was.
fn has_right_record(before: State, after: State, id: Str, user_id: Str, now: Moment) -> Bool {
  record = if before.removed_tips.has(id) { none } else { after.removed_tips.get(id) }
  (finder, tip) = before.tips.get(id).map(it => as_found(it)) else return record is none
  is_kept = after.tips.get(id) is some(it) and as_found(it) == (finder, tip)
  if is_kept or finder != user_id { return record is none }

  week = if before.stay_on(tip.room, tip.day) is some(stay)
      and before.points_by_cleaner(stay).size > 0 {
    before.week_for(stay)
  } else {
    before.first_open_from(before.hotel.date_at(now).monday())
  }

  Tip { room, day, amount, .. } = tip
  record == Private(finder, RemovedTip { room, day, amount, currency: before.hotel.currency, week })
}
