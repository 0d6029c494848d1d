// The rules that every change to the saved data has to follow, whichever code makes it. They're in
// rules/, by subject. If one is broken, nothing is saved. Mutations check first, so that they can
// explain a refusal.
//
// Every rule is tested on every change. One that has `keeps_rule`, and then `proved require`, is
// also proved of every route, and README.md lists it as proved. One that has `guard_rule` has no
// proof, as is true of all those that look inside a tip. Call a function that has `proved require`
// from `rules` itself, since a function in between would have to prove it for any rows at all.
part of state

pub State is saved_state.Stored {
  keeps_members = true
  keeps_jobs = true
  staff_role = Role.supervisor.rank()  // The lowest rank for an export that takes `Staff`.

  // How the rows may change. The log names the first rule that's broken.
  fn rules(before: State, after: State, edit tx: saved_state.Tx) {
    // A new table won't compile until it's listed here, so that it isn't left without a rule.
    State {
      hotel: _,
      last_picks: _,
      names: _,
      invitations: _,
      rooms: _,
      stays: _,
      cleanings: _,
      tipped_take_backs: _,
      late_take_backs: _,
      tips: _,
      removed_tips: _,
      closed_weeks: _,
      ledgers: _,
      corrections: _,
      last_import: _,
      imported_stays: _,
      dropped_stays: _,
    } = after

    // Finding a tip's stay rests on this. It's proved here, and tested in `entry_invariants`.
    if not tx.skips_proof {
      proved require if before.has_stays_apart() { after.has_stays_apart() }
    }

    permission_rules(before, after, edit tx)
    if tx.role < Role.supervisor.rank() {
      supervisors_only_rules(before, after, edit tx)
      own_records_rules(before, after, edit tx)
      limit_rules(before, after, edit tx)
    }

    name_rules(before, after, edit tx)
    entry_rules(before, after, edit tx)
    settled_rules(before, after, edit tx)
    closing_rules(before, after, edit tx)
    cash_rules(before, after, edit tx)
    note_rules(before, after, edit tx)
    take_back_rules(before, after, edit tx)
    removed_tip_rules(before, after, edit tx)
  }

  // How the rows agree. These are also tested on all the rows that a new release starts with.
  fn invariants(before: State, after: State, edit checks: saved_state.Checks) {
    entry_invariants(before, after, edit checks)
    share_invariants(before, after, edit checks)
    cash_invariants(before, after, edit checks)
  }
}

pub proof fn a_new_hotel_has_no_overlapping_stays() { claim State {}.has_stays_apart() }

// ## What the rules share

inline fn is_unchanged<K: store.SavedKey, V: Equal + Copy + Owned, By: store.Indexes<K, V>>(
  before: store.Table<K, V, store.InMemory, By>,
  after: store.Table<K, V, store.InMemory, By>,
) -> Bool {
  after.all_changes(before, (_, _, _) => false)
}

// Visits each row that this change added, edited or removed, with its key and its old and new
// values. A table has no loop over those, but `all_changes` reaches each once if none is refused.
inline fn for_each_change<K: store.SavedKey, V: Equal + Copy + Owned, By: store.Indexes<K, V>>(
  before: store.Table<K, V, store.InMemory, By>,
  after: store.Table<K, V, store.InMemory, By>,
  visit: fn(K, V?, V?),
) {
  _ = after.all_changes(before, (key, old_row, new_row) => {
    visit(key, old_row, new_row)
    true
  })
}

fn opened<T: Copy>(stored: Private<T>) -> T {
  stored.read(private_rows.read_as(stored.owner)) else panic("an owner can read their own row")
}

// A tip's finder, and the tip without what a closing adds to it.
fn as_found(stored: Private<Tip>) -> (Text, Tip) {
  (stored.owner, Tip { ..opened(stored), payout: none })
}
