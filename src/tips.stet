// Recording the tips that people find.
import calls
import codec
import sha256
import time { Date }
import server/backend { Tx }
import server/private_rows { Private }
import ../share/money { TipAmount }
import ./access { FoundTip }
import ./corrections
import ./hotel
import ./rooms
import ./state { RemovedTip, State, Tip }

export mutation add(
  edit db: State,
  edit tx: Tx,
  finder_id: Text,
  day: Date,
  room: Text,
  amount: TipAmount,
) {
  viewer = access.writer(tx)
  viewer.check_acts_for(db, finder_id)
  viewer.check_may_add_tip(db)
  rooms.check_exists(db, room)
  hotel.check_has_come(db, tx.now, day)
  db.tips.insert(new_id(edit tx), Private(finder_id, Tip { room, day, amount }))
  corrections.record(edit db, edit tx, finder_id, room, day, :tip_added(amount))
}

// The store's own ids count up, so the gaps between them would tell of other people's tips.
fn new_id(edit tx: Tx) -> Text { codec.hex(sha256.sha256(tx.new_id())[..16]) }

// A tip's room, day and amount never change, so its id says all that the person saw.
export mutation remove(edit db: State, edit tx: Tx, id: Text) {
  viewer = access.writer(tx)
  found = viewer.tip(db, id) else fail calls.not_found("That tip has been removed.")
  viewer.check_acts_for(db, found.finder_id)
  if found.tip.payout is not none {
    fail calls.invalid("That tip has been settled, so its week would have to be reopened first.")
  }

  if found.finder_id == viewer.id { keep_on_record(edit db, found, tx.now) }
  db.tips.remove(id)
  Tip { room, day, amount, .. } = found.tip
  corrections.record(edit db, edit tx, found.finder_id, room, day, :tip_removed(amount))
}

// Colleagues may have seen their shares of it, so the sheet has to say where it went.
fn keep_on_record(edit db: State, found: FoundTip, now: Moment) {
  Tip { room, day, amount, .. } = found.tip

  // This week is open, unless a change of time zone has just taken the hotel back to Sunday.
  week = found.standing.payout()?.week else db.first_open_from(db.hotel.date_at(now).monday())
  removed = RemovedTip { room, day, amount, currency: db.hotel.currency, week }
  db.removed_tips.insert(found.id, Private(found.finder_id, removed))
}
