// The notes that tell someone what was changed in their records.
part of state

fn note_rules(before: State, after: State, edit tx: saved_state.Tx) {
  kept = tx.keeps_rule(
    "a note of a correction is never changed",
    after.corrections.all_old_rows(before.corrections, _ => false),
  )
  proved require kept

  (needed, left) = (notes_needed(before, after, tx.user_id, tx.now), notes_left(before, after))
  tx.guard_rule("nobody's records are changed without a note to them", are_among(needed, left))
  tx.guard_rule("a note tells only of a change that was made", are_among(left, needed))
}

// A correction, with the person that it's filed under and the one who can read it.
data Note { filed_under: Text, reader: Text, correction: Correction }

// Returns a note for each change that this user has made to someone else's records, and for each
// handover that's gone, even their own.
fn notes_needed(before: State, after: State, user_id: Str, now: Moment) -> List<Note> {
  var changes = List<(Text, Text?, Date, Change)>()
  for_each_change(before.cleanings, after.cleanings, ((room, day, cleaner), _, tick) => {
    changes.push(
      (cleaner, room, day, if tick is none { :cleaning_removed } else { :cleaning_added })
    )
  })

  for_each_change(before.tips, after.tips, (_, old_tip, new_tip) => {
    // Closing and reopening change only how a tip is shared.
    (was, has_become) = (old_tip.map(it => as_found(it)), new_tip.map(it => as_found(it)))
    if was == has_become { return }
    if was is some((finder, tip)) {
      changes.push((finder, tip.room, tip.day, :tip_removed(tip.amount)))
    }

    if has_become is some((finder, tip)) {
      changes.push((finder, tip.room, tip.day, :tip_added(tip.amount)))
    }
  })

  changes.retain(change => change.0 != user_id)
  for_each_change(before.ledgers, after.ledgers, ((week, person), old_row, new_row) => {
    kept = (new_row else Ledger {}).handovers
    for at, handover in (old_row else Ledger {}).handovers {
      if kept.get(at) != handover {
        changes.push((person, none, week, :handover_undone(handover.amount)))
      }
    }
  })

  changes.map(((person, room, day, change)) => Note {
    filed_under: person,
    reader: person,
    correction: Correction { room, day, change, signed: Signature { by: user_id, at: now } },
  })
}

fn notes_left(before: State, after: State) -> List<Note> {
  var notes = List<Note>()
  for_each_change(before.corrections, after.corrections, (key, _, changed) => {
    stored = changed else return
    notes.push(Note { filed_under: key.0, reader: stored.owner, correction: opened(stored) })
  })

  notes
}

// One note doesn't do for two changes that look alike.
fn are_among(notes: [Note], others: [Note]) -> Bool {
  notes.all(note => notes.count(it => it == note) <= others.count(it => it == note))
}
