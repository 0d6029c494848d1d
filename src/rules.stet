// The rules that every change to the saved data has to follow, whichever code makes it.
part of state

pub State is saved_state.Stored {
  keeps_members = true
  keeps_jobs = true
  staff_role = Role.supervisor.rank()  // The lowest rank for an export that takes `Staff`.

  // This runs after every change, whichever mutation, job or sign-up made it. If a rule is broken,
  // nothing is saved.
  fn rules(before: State, after: State, edit tx: saved_state.Tx) {
    State { hotel, names, rooms, stays, cleanings, tips, closed_weeks } = after
    is_supervisor = tx.role >= Role.supervisor.rank()

    only_own_name = names.all_changes(before.names, (member_id, _, _) => member_id == tx.user_id)
    tx.guard_rule("only a supervisor can set someone else's name", only_own_name or is_supervisor)

    may_set_up = hotel == before.hotel or tx.role >= Role.admin.rank()
    tx.guard_rule("only an admin changes the hotel's details", may_set_up)

    same_rooms = rooms.all_changes(before.rooms, (_, _, _) => false)
    tx.guard_rule("only a supervisor keeps the rooms", same_rooms or is_supervisor)

    same_stays = stays.all_changes(before.stays, (_, _, _) => false)
    tx.guard_rule("only a supervisor keeps the stays", same_stays or is_supervisor)

    same_weeks = closed_weeks.all_changes(before.closed_weeks, (_, _, _) => false)
    tx.guard_rule("only a supervisor closes or reopens a week", same_weeks or is_supervisor)

    own_cleanings = cleanings.all_changes(before.cleanings, (key, _, _) => key.2 == tx.user_id)
    tx.guard_rule("a cleaner can't alter another's cleanings", own_cleanings or is_supervisor)

    have_happened = cleanings.all_changes(before.cleanings, (key, _, tick) => {
      tick is none or key.1 <= hotel.date_at(tx.now)
    })
      and tips.all_changes(before.tips, (_, old_tip, new_tip) => {
        stored = new_tip else return true
        tip = stored.read(private_rows.read_as(stored.owner)) else return false
        old_tip is not none or tip.day <= hotel.date_at(tx.now)
      })

    tx.guard_rule("nothing is recorded for a day that hasn't come", have_happened)

    own_tips = tips.all_old_rows(before.tips, stored => stored.owner == tx.user_id)
      and tips.all_new_values(before.tips, stored => stored.owner, id => id == tx.user_id)
    tx.guard_rule("a cleaner can't alter another's tips", own_tips or is_supervisor)

    same_currency = hotel.currency == before.hotel.currency or before.tips.size() == 0
    tx.guard_rule("a tip's currency never changes", same_currency)
  }

  // These are also tested on all the rows that a new release starts with.
  fn invariants(before: State, after: State, edit checks: saved_state.Checks) {
    are_apart = after.stays.all_changes(before.stays, (id, _, changed) => {
      stay = changed else return true
      after.stay_in_the_way(id, stay) is none
    })

    checks.guard_rule("no two stays in a room share a night", are_apart)
  }
}
