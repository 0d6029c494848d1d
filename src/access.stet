// Who may see and do what. Queries and mutations ask these functions, and don't test the user
// themselves. Those that only supervisors may call take `Staff` instead.
import calls
import time { Date }
import server/backend { Staff, Tx, User }
import server/private_rows
import ../share/calendar { Week }
import ../share/roles { Role }
import ./sharing { Stay }
import ./standing { Standing }
import ./state {
  Correction, RemovedTip, State, Tip, is_their_day, max_days_back, max_unsettled_tips,
}
import ./stays

// Who is asking. Only this module can make one, so nobody can ask as someone else.
pub check Viewer { pub readonly id: Text, pub readonly is_supervisor: Bool }

pub fn reader(user: User) -> Viewer {
  claim result.id == user.id and result.is_supervisor == (user.role >= Role.supervisor.rank())

  Viewer { id: user.id, is_supervisor: user.role >= Role.supervisor.rank() }
}

pub fn supervisor(staff: Staff) -> Viewer { Viewer { id: staff.id, is_supervisor: true } }

// A mutation goes by its transaction, since that's who the store's rules are about.
pub fn writer(tx: Tx) -> Viewer {
  claim result.id == tx.user_id and result.is_supervisor == (tx.role >= Role.supervisor.rank())

  Viewer { id: tx.user_id, is_supervisor: tx.role >= Role.supervisor.rank() }
}

// Refuses unless the viewer may see and change this person's records.
pub fn Viewer.check_acts_for(self, db: State, person_id: Str) {
  claim if succeeds { person_id == @id or @is_supervisor }
  claim if person_id == @id { succeeds }

  if person_id == @id { return }
  if not @is_supervisor {
    fail calls.forbidden("Only a supervisor can see or change someone else's records.")
  }

  if not db.names.has(person_id) { fail calls.not_found("That person isn't on the team.") }
}

pub fn Viewer.check_may_add_tip(self, db: State) {
  count = db.tips.count_by(it => it.holder, @id) + db.tips_removed_by(@id)
  if not @is_supervisor and count >= max_unsettled_tips {
    fail calls.invalid(
      "You have too many unsettled or removed tips. Ask a supervisor to record this one."
    )
  }
}

pub fn Viewer.check_may_tick(self, day: Date, today: Date) {
  if not @is_supervisor and time.days_between(day, today) > max_days_back {
    fail calls.invalid("That's too long ago. Ask a supervisor to record it.")
  }
}

// Returns why the viewer may no longer change who cleaned during this stay, or none if they may.
pub fn Viewer.lock_on(self, db: State, stay: Stay) -> Text? {
  if @is_supervisor { return stays.lock_on(db, stay) }

  // A cleaner is refused whether or not the stay had a tip, so that they can't find out by trying.
  if not db.is_closed(stay.check_out.monday()) { return none }
  "That guest's week has been closed. Ask a supervisor to put it right."
}

pub data FoundTip { id: Text, finder_id: Text, tip: Tip, standing: Standing }

pub fn FoundTip.involves(self, person_id: Str) -> Bool {
  @finder_id == person_id or @standing.gives_share_to(person_id)
}

// This is the only way to look inside a saved tip. One that's hidden looks like one that's missing.
pub fn Viewer.tip(self, db: State, id: Str) -> FoundTip? {
  claim if result is some(shown) and not @is_supervisor {
    db.tips.row(id)?.owner == @id
      or (shown.standing.payout() is some(payout)
        and (any share in payout.shares { share.cleaner == @id }))
  }

  claim if db.tips.row(id) is some(saved) and (@is_supervisor or saved.owner == @id) {
    result is not none
  }

  // Whoever has a share is given it, and everyone who is given it sees the same.
  claim identical(result, @shown(db, id))

  // An unsettled tip's shares aren't saved, so these say the same in terms of who cleaned.
  claim if result is some(shown) and shown.tip.payout is none and not @is_supervisor {
    shown.finder_id == @id or has_cleaned_for(db, @id, shown.tip)
  }

  claim if db.has_stays_apart() and saved_tip(db, id) is some(saved) and saved.tip.payout is none {
    if has_cleaned_for(db, @id, saved.tip) { result is not none }
  }

  found = try open_tip(db, id)
  if @is_supervisor or found.involves(@id) { found } else { none }
}

fn open_tip(db: State, id: Str) -> FoundTip? {
  claim (result is none) == (db.tips.row(id) is none)
  claim if result is some(found) {
    found.id == id and db.tips.row(id)?.owner == found.finder_id and db.tip_row(id) == found.tip
  }

  claim if result is some(found) { identical(found.standing, standing.of(db, found.tip)) }

  stored = try db.tips.get(id)
  tip = try stored.read(private_rows.read_as(stored.owner))
  FoundTip { id, finder_id: stored.owner, tip, standing: standing.of(db, tip) }
}

// Returns those of these tips that the viewer may see, by their day and then their room.
pub fn Viewer.tips(self, db: State, ids: [Text]) -> List<FoundTip> {
  claim is_permutation(result, ids.filter_map(id => @shown(db, id)))

  ids
    .filter_map(id => @tip(db, id))
    .sorted_by(found => (found.tip.day, copy found.tip.room, found.tip.amount))
}

pub data Removal { id: Text, finder_id: Text, tip: RemovedTip }

// Returns the removed tips that this week's sheet lists.
pub fn Viewer.removals_in(self, db: State, week: Week) -> List<Removal> {
  claim if not result.is_empty() { @is_supervisor }

  if not @is_supervisor { return [] }
  db.removed_tips.all_with_key(it => it.week, week).to_list().filter_map(((id, stored)) => {
    tip = try stored.read(private_rows.read_as(stored.owner))
    some(Removal { id, finder_id: stored.owner, tip })
  })
}

// Returns the changes that supervisors have made to this person's records, newest first.
pub fn Viewer.corrections_to(self, db: State, person_id: Str) -> List<Correction> {
  claim if not result.is_empty() { person_id == @id or @is_supervisor }

  if person_id != @id and not @is_supervisor { return [] }
  rows = db.corrections.all().under(person_id).reversed().values()
  rows.filter_map(stored => stored.read(private_rows.read_as(person_id)))
}

// ## What the claims mean

// A tip and where it stands, whoever is asking. Only a claim can call this.
pub spec fn saved_tip(db: State, id: Str) -> FoundTip? { open_tip(db, id) }

pub spec fn Viewer.shown(self, db: State, id: Str) -> FoundTip? {
  found = try saved_tip(db, id)
  is_sharer = found.standing.payout() is some(payout)
    and (any share in payout.shares { share.cleaner == @id })
  if @is_supervisor or found.finder_id == @id or is_sharer { found } else { none }
}

spec fn has_cleaned_for(db: State, person_id: Str, tip: Tip) -> Bool {
  any id: Text {
    db.stays.row(id) is some(stay)
      and is_their_day(stay, tip.room, tip.day)
      and standing.has_cleaned(db, person_id, stay)
  }
}
