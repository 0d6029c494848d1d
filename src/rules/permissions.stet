// Who may change what, and how much a cleaner may save.
part of state

fn permission_rules(before: State, after: State, edit tx: saved_state.Tx) {
  is_supervisor = tx.role >= Role.supervisor.rank()
  tx.guard_rule(
    "only a supervisor can set someone else's name",
    is_supervisor or after.names.all_changes(before.names, (id, _, _) => id == tx.user_id),
  )

  sent_by_user = after.invitations.all_changes(before.invitations, (_, _, changed) => {
    is_supervisor
      and (changed is none or changed?.has_lapsed == true or changed?.sender == tx.user_id)
  })

  tx.guard_rule("only a supervisor sends an invitation, and only as themselves", sent_by_user)
  tx.guard_rule(
    "only an admin changes the hotel's details",
    after.hotel == before.hotel or tx.role >= Role.admin.rank(),
  )
}

// ## The rest apply only to a change that a cleaner makes

fn supervisors_only_rules(before: State, after: State, edit tx: saved_state.Tx) {
  var kept =
    tx.keeps_rule("only a supervisor keeps the rooms", is_unchanged(before.rooms, after.rooms))
  proved require kept

  kept = tx.keeps_rule("only a supervisor keeps the stays", is_unchanged(before.stays, after.stays))
  proved require kept

  kept = tx.keeps_rule(
    "only a supervisor picks an import's columns",
    after.last_picks == before.last_picks,
  )
  proved require kept

  kept = tx.keeps_rule(
    "only a supervisor changes what can be undone",
    after.last_import == before.last_import
      and is_unchanged(before.imported_stays, after.imported_stays)
      and is_unchanged(before.dropped_stays, after.dropped_stays),
  )
  proved require kept

  kept = tx.keeps_rule(
    "only a supervisor closes or reopens a week",
    is_unchanged(before.closed_weeks, after.closed_weeks),
  )
  proved require kept

  kept =
    tx.keeps_rule("only a supervisor ticks off cash", is_unchanged(before.ledgers, after.ledgers))
  proved require kept
}

fn own_records_rules(before: State, after: State, edit tx: saved_state.Tx) {
  own_cleanings = after.cleanings.all_changes(before.cleanings, (key, _, _) => key.2 == tx.user_id)
    and after.tipped_take_backs.all_changes(
      before.tipped_take_backs,
      (key, _, _) => key.2 == tx.user_id,
    )
  var kept = tx.keeps_rule("a cleaner can't alter another's cleanings", own_cleanings)
  proved require kept

  own_tips = after.tips.all_old_rows(before.tips, stored => stored.owner == tx.user_id)
    and after.tips.all_new_values(before.tips, stored => stored.owner, id => id == tx.user_id)
  kept = tx.keeps_rule("a cleaner can't alter another's tips", own_tips)
  proved require kept
}

fn limit_rules(before: State, after: State, edit tx: saved_state.Tx) {
  few_tips = after.tips.all_new_values(
    before.tips,
    stored => stored.owner,
    id => after.tips.count_by(it => it.holder, id) + after.tips_removed_by(id)
      <= max_unsettled_tips,
  )

  var kept = tx.keeps_rule("a cleaner's unsettled tips are limited", few_tips)
  proved require kept

  recent_ticks = after.cleanings.all_changes(before.cleanings, (key, _, tick) => {
    tick is none or time.days_between(key.1, after.hotel.date_at(tx.now)) <= max_days_back
  })

  kept = tx.keeps_rule("a cleaner can only tick so far back", recent_ticks)
  proved require kept
}
