// The rules that every change to the saved data has to follow, whichever code makes it. If one is
// broken, nothing is saved. Mutations check first, so that they can explain a refusal.
part of state

pub State is saved_state.Stored {
  keeps_members = true
  keeps_jobs = true
  staff_role = Role.supervisor.rank()  // The lowest rank for an export that takes `Staff`.

  fn rules(before: State, after: State, edit tx: saved_state.Tx) {
    // A new table won't compile until it's listed here.
    State {
      hotel,
      last_picks,
      names,
      invitations,
      rooms,
      stays,
      cleanings,
      taken_back,
      late_take_backs,
      tips,
      removed_tips,
      closed_weeks,
      ledgers,
      corrections,
      last_import,
      imported_stays,
      dropped_stays,
    } = after

    is_supervisor = tx.role >= Role.supervisor.rank()

    // ## Who may change what

    only_own_name = names.all_changes(before.names, (member_id, _, _) => member_id == tx.user_id)
    tx.guard_rule("only a supervisor can set someone else's name", only_own_name or is_supervisor)

    sent_by_user = invitations.all_changes(before.invitations, (_, _, changed) => {
      is_supervisor
        and (changed is none or changed?.has_lapsed == true or changed?.sender == tx.user_id)
    })

    tx.guard_rule("only a supervisor sends an invitation, and only as themselves", sent_by_user)

    may_set_up = hotel == before.hotel or tx.role >= Role.admin.rank()
    tx.guard_rule("only an admin changes the hotel's details", may_set_up)

    rooms_ok = is_supervisor or rooms.all_changes(before.rooms, (_, _, _) => false)
    kept_rooms = tx.keeps_rule("only a supervisor keeps the rooms", rooms_ok)
    proved require kept_rooms

    stays_ok = is_supervisor or stays.all_changes(before.stays, (_, _, _) => false)
    kept_stays = tx.keeps_rule("only a supervisor keeps the stays", stays_ok)
    proved require kept_stays

    picks_ok = is_supervisor or last_picks == before.last_picks
    kept_picks = tx.keeps_rule("only a supervisor picks an import's columns", picks_ok)
    proved require kept_picks

    same_import = last_import == before.last_import
      and imported_stays.all_changes(before.imported_stays, (_, _, _) => false)
      and dropped_stays.all_changes(before.dropped_stays, (_, _, _) => false)
    kept_import =
      tx.keeps_rule("only a supervisor changes what can be undone", same_import or is_supervisor)
    proved require kept_import

    weeks_ok = is_supervisor or closed_weeks.all_changes(before.closed_weeks, (_, _, _) => false)
    kept_weeks = tx.keeps_rule("only a supervisor closes or reopens a week", weeks_ok)
    proved require kept_weeks

    cash_ok = is_supervisor or ledgers.all_changes(before.ledgers, (_, _, _) => false)
    kept_cash = tx.keeps_rule("only a supervisor ticks off cash", cash_ok)
    proved require kept_cash

    own_cleanings = cleanings.all_changes(before.cleanings, (key, _, _) => key.2 == tx.user_id)
      and taken_back.all_changes(before.taken_back, (key, _, _) => key.2 == tx.user_id)
    kept_cleanings =
      tx.keeps_rule("a cleaner can't alter another's cleanings", own_cleanings or is_supervisor)
    proved require kept_cleanings

    own_tips = tips.all_old_rows(before.tips, stored => stored.owner == tx.user_id)
      and tips.all_new_values(before.tips, stored => stored.owner, id => id == tx.user_id)
    kept_tips = tx.keeps_rule("a cleaner can't alter another's tips", own_tips or is_supervisor)
    proved require kept_tips

    // ## How much a cleaner may save

    few_tips = tips.all_new_values(
      before.tips,
      stored => stored.owner,
      id => tips.count_by(it => it.holder, id) + after.tips_removed_by(id) <= max_unsettled_tips,
    )
    kept_few_tips =
      tx.keeps_rule("a cleaner's unsettled tips are limited", few_tips or is_supervisor)
    proved require kept_few_tips

    recent_ticks = cleanings.all_changes(before.cleanings, (key, _, tick) => {
      tick is none or time.days_between(key.1, hotel.date_at(tx.now)) <= max_days_back
    })

    kept_recent_ticks =
      tx.keeps_rule("a cleaner can only tick so far back", recent_ticks or is_supervisor)
    proved require kept_recent_ticks

    // ## What nobody may change

    // Cleanings, tips and cash are saved under an id, so they'd all go with it to its new name.
    same_people = names.all_changes(before.names, (_, old_name, new_name) => {
      spelling.key_of(old_name else return true) == spelling.key_of(new_name else return true)
    })

    kept_people = tx.keeps_rule("one person's account never becomes another's", same_people)
    proved require kept_people

    notes_stay = corrections.all_old_rows(before.corrections, _ => false)
    kept_notes = tx.keeps_rule("a note of a correction is never changed", notes_stay)
    proved require kept_notes

    none_erased = taken_back.all_changes(before.taken_back, (_, _, tick) => tick is not none)
    kept_taken_back = tx.keeps_rule("a tick that was taken back stays on record", none_erased)
    proved require kept_taken_back

    // ## How cash changes hands

    cash_in_steps = ledgers.all_changes(before.ledgers, (_, old_row, new_row) => {
      is_one_step(old_row else Ledger {}, new_row else Ledger {})
    })

    kept_steps = tx.keeps_rule(
      "a handover covers just what's left, and only the latest is undone",
      cash_in_steps,
    )
    proved require kept_steps

    cash_when_closed = ledgers.all_changes(before.ledgers, (key, old_row, new_row) => {
      (old_row else Ledger {}).handovers == (new_row else Ledger {}).handovers
        or (before.closed_weeks.has(key.0) and closed_weeks.has(key.0))
    })

    kept_when_closed =
      tx.keeps_rule("cash is ticked off or undone only in a closed week", cash_when_closed)
    proved require kept_when_closed

    // Finding a tip's stay rests on this. `invariants` checks it of the rows that a release finds.
    if not tx.skips_proof {
      proved require if before.has_stays_apart() { after.has_stays_apart() }
    }

    guard_records(before, after, edit tx)
    guard_closing(before, after, edit tx)

    // ## What has to be on record for a supervisor

    lateness_is_saved = cleanings.all_changes(before.cleanings, (key, _, changed) => {
      is_late = key.2 == tx.user_id and key.1 < hotel.date_at(tx.now)
      tick = changed else return late_take_backs.has(key) == is_late
      tick.is_late == is_late and not late_take_backs.has(key)
    })
      and late_take_backs.all_changes(before.late_take_backs, (key, _, _) => {
        cleanings.has(key) != before.cleanings.has(key)
      })

    kept_lateness =
      tx.keeps_rule("a tick or a take-back is on record as late just if it is", lateness_is_saved)
    proved require kept_lateness

    removals_are_saved = tips.all_changes(before.tips, (id, old_tip, new_tip) => {
      new_tip is not none
        or old_tip?.owner != tx.user_id
        or removed_tips.get(id)?.owner == tx.user_id
    }) and removed_tips.all_old_rows(before.removed_tips, _ => false)

    kept_removals =
      tx.keeps_rule("a tip that its finder removes stays on record", removals_are_saved)
    proved require kept_removals

    are_true = removals_are_true(before, after, tx.user_id, tx.now)
    tx.guard_rule("a removed tip's record says just what it was, in the right week", are_true)
  }

  // These are also tested on all the rows that a new release starts with.
  fn invariants(before: State, after: State, edit checks: saved_state.Checks) {
    are_apart = after.stays.all_changes(before.stays, (id, _, changed) => {
      stay = changed else return true
      after.stay_in_the_way(id, stay) is none
    })

    checks.guard_rule("no two stays in a room share a night", are_apart)

    guard_shares(before, after, edit checks)

    adds_to_zero = after.ledgers.all_changes(before.ledgers, (key, _, _) => {
      after.ledgers.all().under(key.0).values().sum(ledger => ledger.due) == 0.00
    })

    checks.guard_rule("what's handed in for a week is what's received", adds_to_zero)

    cash_matches = cash_matches_tips(before, after)
    checks.guard_rule("each person's cash is their shares less what they found", cash_matches)
  }
}

pub proof fn a_new_hotel_has_no_overlapping_stays() { claim State {}.has_stays_apart() }

fn guard_records(before: State, after: State, edit tx: saved_state.Tx) {
  // Cash is handed over by name. This isn't an invariant, since older rows may break it.
  names_differ = after.names.all_changes(before.names, (id, _, changed) => {
    after.is_name_free(id, changed else return true)
  })

  tx.guard_rule("nobody is given a name that reads like another's", names_differ)

  same_currency = after.hotel.currency == before.hotel.currency or not before.has_money()
  tx.guard_rule("a tip's currency never changes", same_currency)

  are_past = have_happened(before, after, tx.now)
  tx.guard_rule("nothing is recorded for a day that hasn't come", are_past)

  tips_hold = tips_stay_settled(before, after)
  tx.guard_rule("a settled tip changes only if its week is reopened", tips_hold)

  stays_hold = stays_stay_settled(before, after)
  tx.guard_rule("a settled stay and its cleanings don't change", stays_hold)

  edits_hold = after.stays.all_old_rows(before.stays, stay => not after.imported_stays.has(stay))
  tx.guard_rule("a stay that's changed or removed no longer counts as imported", edits_hold)

  dues_hold = dues_stay_fixed(before, after)
  tx.guard_rule("what's due changes only as its week is closed or reopened", dues_hold)

  (needed, left) = (notes_needed(before, after, tx.user_id, tx.now), notes_left(before, after))
  tx.guard_rule("nobody's records are changed without a note to them", are_among(needed, left))
  tx.guard_rule("a note tells only of a change that was made", are_among(left, needed))
}

fn opened<T: Copy>(stored: Private<T>) -> T {
  stored.read(private_rows.read_as(stored.owner)) else panic("an owner can read their own row")
}

fn have_happened(before: State, after: State, now: Moment) -> Bool {
  after.cleanings.all_changes(before.cleanings, (key, _, tick) => {
    tick is none or key.1 <= after.hotel.date_at(now)
  })
    and after.tips.all_new_values(
      before.tips,
      stored => opened(stored).day,
      day => day <= after.hotel.date_at(now),
    )
}

fn tips_stay_settled(before: State, after: State) -> Bool {
  none_left_behind = after.closed_weeks.all_changes(before.closed_weeks, (week, _, closing) => {
    closing is not none or after.tips.count_by(it => it.week, week) == 0
  })

  none_left_behind and after.tips.all_changes(before.tips, (_, old_tip, new_tip) => {
    match (settled_week(old_tip), settled_week(new_tip)) {
      (none, none) => true
      (none, some(week)) => after.closed_weeks.has(week) and not before.is_closed(week)
      (some(week), none) => not after.is_closed(week)
      (some(_), some(_)) => false
    }
  })
}

fn stays_stay_settled(before: State, after: State) -> Bool {
  after.stays.all_old_rows(before.stays, stay => not after.has_settled_tip(stay))
    and after.cleanings.all_changes(before.cleanings, (key, _, _) => {
      stay = after.stay_on(key.0, key.1) else return true
      not after.has_settled_tip(stay)
    })
}

fn dues_stay_fixed(before: State, after: State) -> Bool {
  after.ledgers.all_changes(before.ledgers, (key, old_row, new_row) => {
    (old_row?.due else 0.00) == (new_row?.due else 0.00)
      or before.closed_weeks.has(key.0) != after.closed_weeks.has(key.0)
  })
}

// Whether the handovers are as they were, or the latest is gone, or a new one leaves nothing due.
fn is_one_step(was: Ledger, now: Ledger) -> Bool {
  (earlier, later) = (was.handovers, now.handovers)
  if later.size == earlier.size + 1 {
    return later[..earlier.size] == earlier and later.sum(handover => handover.amount) == now.due
  }

  later == earlier or (later.size == earlier.size - 1 and earlier[..later.size] == later)
}

// A correction, with the person that it's filed under and the one who can read it.
data Note { filed_under: Text, reader: Text, correction: Correction }

// Returns a note for each change that this user has made to someone else's records, and for each
// handover that's gone, even their own.
fn notes_needed(before: State, after: State, user_id: Str, now: Moment) -> List<Note> {
  var changes = List<(Text, Text?, Date, Change)>()
  _ = after.cleanings.all_changes(before.cleanings, ((room, day, cleaner), _, tick) => {
    changes.push(
      (cleaner, room, day, if tick is none { :cleaning_removed } else { :cleaning_added })
    )
    true
  })

  _ = after.tips.all_changes(before.tips, (_, old_tip, new_tip) => {
    // Closing and reopening change only how a tip is shared.
    (was, has_become) = (old_tip.map(it => as_found(it)), new_tip.map(it => as_found(it)))
    if was == has_become { return true }
    if was is some((finder, tip)) {
      changes.push((finder, tip.room, tip.day, :tip_removed(tip.amount)))
    }

    if has_become is some((finder, tip)) {
      changes.push((finder, tip.room, tip.day, :tip_added(tip.amount)))
    }

    true
  })

  changes.retain(change => change.0 != user_id)
  _ = after.ledgers.all_changes(before.ledgers, ((week, person), old_row, new_row) => {
    kept = (new_row else Ledger {}).handovers
    for at, handover in (old_row else Ledger {}).handovers {
      if kept.get(at) != handover {
        changes.push((person, none, week, :handover_undone(handover.amount)))
      }
    }

    true
  })

  changes.map(((person, room, day, change)) => Note {
    filed_under: person,
    reader: person,
    correction: Correction { room, day, change, signed: Signature { by: user_id, at: now } },
  })
}

fn notes_left(before: State, after: State) -> List<Note> {
  var notes = List<Note>()
  _ = after.corrections.all_changes(before.corrections, (key, _, changed) => {
    stored = changed else return true
    notes.push(Note { filed_under: key.0, reader: stored.owner, correction: opened(stored) })
    true
  })

  notes
}

// One note doesn't do for two changes that look alike.
fn are_among(notes: [Note], others: [Note]) -> Bool {
  notes.all(note => notes.count(it => it == note) <= others.count(it => it == note))
}

fn removals_are_true(before: State, after: State, user_id: Str, now: Moment) -> Bool {
  after.tips.all_changes(
    before.tips,
    (id, _, _) => has_right_record(before, after, id, user_id, now),
  )
    and after.removed_tips.all_changes(
      before.removed_tips,
      (id, _, _) => has_right_record(before, after, id, user_id, now),
    )
}

// Whether this change adds just the record that it should for this tip, which may be none. A finder
// who edited a tip would be removing the one that it was.
fn has_right_record(before: State, after: State, id: Str, user_id: Str, now: Moment) -> Bool {
  record = if before.removed_tips.has(id) { none } else { after.removed_tips.get(id) }
  (finder, tip) = before.tips.get(id).map(it => as_found(it)) else return record is none
  is_kept = after.tips.get(id) is some(it) and as_found(it) == (finder, tip)
  if is_kept or finder != user_id { return record is none }

  week = if before.stay_on(tip.room, tip.day) is some(stay)
      and before.points_by_cleaner(stay).size > 0 {
    before.week_for(stay)
  } else {
    before.first_open_from(before.hotel.date_at(now).monday())
  }

  Tip { room, day, amount, .. } = tip
  record == Private(finder, RemovedTip { room, day, amount, currency: before.hotel.currency, week })
}

fn as_found(stored: Private<Tip>) -> (Text, Tip) {
  (stored.owner, Tip { ..opened(stored), payout: none })
}
