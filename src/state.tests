// These tests break each rule on purpose. The mutations never do, so nothing else would notice if a
// rule were weakened or removed.

import ./scenes/days { march }

fn stay_in(room: Str, check_in: Int, check_out: Int) -> Stay {
  Stay { room, check_in: march(check_in), check_out: march(check_out) }
}

fn tip_of(finder_id: Str, day: Int) -> Private<Tip> {
  Private(finder_id, Tip { room: "101", day: march(day), amount: 5.00 })
}

fn all_to(cleaner: Str, points: Int) -> Share { Share { cleaner, points, amount: 5.00 } }

fn settled_on(cleaner: Str, stay: Stay, week: Week) -> Private<Tip> {
  payout = Payout { week, stay, shares: [all_to(cleaner, 2)] }
  Private("ana", Tip { room: stay.room, day: stay.check_out, amount: 5.00, payout })
}

fn last_week() -> Week { march(1).plus_days(-7) else panic("that's a date") }

fn last_sunday() -> Date { march(1).plus_days(-1) else panic("that's a date") }

fn settled_stay() -> Stay {
  Stay { room: "109", check_in: last_week(), check_out: last_sunday() }
}

fn signed_by(user_id: Str) -> Signature { Signature { by: user_id, at: march(9).start_of_day() } }

// Ana found a tip in each of rooms 101 and 109. She cleaned 101 at checkout, and Bo cleaned 109,
// whose tip is settled.
fn sample_state() -> State {
  var db = State {}
  db.stays.insert("first", stay_in("101", 1, 3))
  db.cleanings.insert(("101", march(3), "ana"), Tick {})
  db.tips.insert("five", tip_of("ana", 3))
  db.stays.insert("settled", settled_stay())
  db.cleanings.insert(("109", last_sunday(), "bo"), Tick {})
  db.tips.insert("settled", settled_on("bo", settled_stay(), last_week()))
  db.closed_weeks.insert(last_week(), signed_by("sam"))
  db.ledgers.insert((last_week(), "ana"), cash(-5.00))
  db.ledgers.insert((last_week(), "bo"), cash(5.00))
  db.corrections.insert(("ana", "old"), Private("ana", note_of(:cleaning_removed)))
  db
}

// Returns the name of the rule that stops `user_id` from making this edit, if one does. Sam is a
// supervisor, and everyone else but the admin is a cleaner.
fn broken_rule(user_id: Str, make_edit: fn(edit State)) -> Text? {
  broken_rule_from(sample_state(), user_id, make_edit)
}

fn broken_rule_from(before: State, user_id: Str, make_edit: fn(edit State)) -> Text? {
  role = match user_id {
    "admin" => Role.admin
    "sam" => Role.supervisor
    else => Role.cleaner
  }

  var after = copy before, tx = saved_state.fake_tx(user_id, march(9).start_of_day(), role.rank())
  make_edit(edit after)
  saved_state.run_rules(before, after, edit tx)
  tx.broken_rule.map(error => Text("{error.text()}"))
}

test "only a supervisor can set someone else's name" {
  expect broken_rule(each("ana", "sam"), db => db.names.put("ana", "Ana")) is none
  expect broken_rule("bo", db => db.names.put("ana", "Ana"))
    == "only a supervisor can set someone else's name"
}

test "nobody is given a name that reads like another's" {
  var before = sample_state()
  for id in ["ana", "twin"] { before.names.insert(id, "Ana Li") }
  expect broken_rule_from(before, "sam", db => db.names.put("bo", "Ana Lim")) is none
  expect broken_rule_from(before, "sam", db => db.names.put("bo", "ANA  LI"))
    == "nobody is given a name that reads like another's"
}

test "one person's account never becomes another's" {
  var before = sample_state()
  before.names.insert("ana", "Ana Li")
  user_id = each("ana", "sam", "admin")
  expect broken_rule_from(before, user_id, db => db.names.put("ana", "ANA  LI")) is none
  expect broken_rule_from(before, user_id, db => db.names.put("ana", "Ed"))
    == "one person's account never becomes another's"
}

test "only a supervisor sends an invitation, and only as themselves" {
  var before = sample_state()
  before.invitations.insert("di", SentInvitation { sender: "eve", has_lapsed: true })
  rule = "only a supervisor sends an invitation, and only as themselves"
  for (user_id, sender) in [("sam", "sam"), ("sam", "eve"), ("ana", "ana")] {
    broken =
      broken_rule_from(before, user_id, db => db.invitations.put("di", SentInvitation { sender }))
    expect if sender == "sam" { broken is none } else { broken == rule }
  }

  expect broken_rule_from(before, "di", db => db.invitations.remove("di")) == rule
}

test "only a supervisor keeps the rooms" {
  expect broken_rule("sam", db => db.rooms.put("102", Room {})) is none
  expect broken_rule("ana", db => db.rooms.put("102", Room {}))
    == "only a supervisor keeps the rooms"
}

test "only an admin changes the hotel's details" {
  expect broken_rule(each("ana", "sam"), db => db.hotel.name = "Mine")
    == "only an admin changes the hotel's details"
}

test "only a supervisor keeps the stays" {
  expect broken_rule("sam", db => db.stays.remove("first")) is none
  expect broken_rule("ana", db => db.stays.remove("first")) == "only a supervisor keeps the stays"
}

test "only a supervisor picks an import's columns" {
  expect broken_rule("sam", db => db.last_picks.order = :day_first) is none
  expect broken_rule("ana", db => db.last_picks.order = :day_first)
    == "only a supervisor picks an import's columns"
}

test "only a supervisor changes what can be undone" {
  part = each(0..3)
  outcomes = ["sam", "ana"].map(user_id => broken_rule(user_id, db => match part {
    0 => db.last_import = signed_by(user_id)
    1 => db.imported_stays.put(stay_in("101", 1, 3), Listed {})
    else => db.dropped_stays.put(stay_in("102", 1, 3), Listed {})
  }))

  expect outcomes[0] is none and outcomes[1] == "only a supervisor changes what can be undone"
}

test "a stay that's changed or removed no longer counts as imported" {
  var before = sample_state()
  before.imported_stays.put(stay_in("101", 1, 3), Listed {})
  rule = "a stay that's changed or removed no longer counts as imported"
  expect broken_rule_from(before, "sam", db => db.stays.put("first", stay_in("101", 1, 3))) is none
  expect broken_rule_from(before, "sam", db => db.stays.put("first", stay_in("101", 1, 4))) == rule
  expect broken_rule_from(before, "sam", db => db.stays.remove("first")) == rule
}

test "no two stays in a room share a night" {
  expect broken_rule("sam", db => db.stays.put("next", stay_in("101", 3, 5))) is none
  expect broken_rule("sam", db => db.stays.put("next", stay_in("101", 2, 5)))
    == "no two stays in a room share a night"
}

fn take_back_late(edit db: State, key: CleaningKey) {
  db.cleanings.remove(key)
  db.late_take_backs.put(key, LateTakeBack {})
}

test "a cleaner can't alter another's cleanings" {
  rule = "a cleaner can't alter another's cleanings"
  expect broken_rule("ana", db => take_back_late(edit db, ("101", march(3), "ana"))) is none
  expect broken_rule("bo", db => db.cleanings.remove(("101", march(3), "ana"))) == rule
  expect broken_rule("bo", db => db.cleanings.put(("102", march(3), "ana"), Tick {})) == rule
}

test "nothing is recorded for a day that hasn't come" {
  rule = "nothing is recorded for a day that hasn't come"
  expect broken_rule("bo", db => db.cleanings.put(("101", march(9), "bo"), Tick {})) is none
  expect broken_rule("bo", db => db.cleanings.put(("101", march(10), "bo"), Tick {})) == rule
  expect broken_rule("bo", db => db.tips.put("new", tip_of("bo", 9))) is none
  expect broken_rule("bo", db => db.tips.put("new", tip_of("bo", 10))) == rule

  // Nor can a tip be moved to such a day.
  expect broken_rule("ana", db => {
    remove_on_record(edit db, "five")
    db.tips.put("five", tip_of("ana", 9))
  }) is none

  expect broken_rule("ana", db => db.tips.put("five", tip_of("ana", 10))) == rule
}

// What's left of one of Ana's tips from the 3rd, once she has removed it.
fn removed_five() -> RemovedTip {
  RemovedTip { room: "101", day: march(3), amount: 5.00, currency: :eur, week: march(1) }
}

fn remove_on_record(edit db: State, id: Str) {
  db.tips.remove(id)
  db.removed_tips.put(id, Private("ana", removed_five()))
}

test "a cleaner can't alter another's tips" {
  rule = "a cleaner can't alter another's tips"
  expect broken_rule("ana", db => remove_on_record(edit db, "five")) is none
  expect broken_rule("bo", db => db.tips.remove("five")) == rule
  expect broken_rule("bo", db => db.tips.put("five", tip_of("bo", 3))) == rule
  expect broken_rule("bo", db => db.tips.put("new", tip_of("ana", 3))) == rule
}

test "a cleaner's unsettled tips are limited" {
  // Ana has one that's unsettled already, and one that's settled and so doesn't count.
  var before = sample_state()
  for id in 0..998 { before.tips.insert("{id}", tip_of("ana", 3)) }
  expect broken_rule_from(before, "ana", db => db.tips.put("last", tip_of("ana", 3))) is none

  before.tips.insert("last", tip_of("ana", 3))
  expect broken_rule_from(before, "ana", db => db.tips.put("more", tip_of("ana", 2)))
    == "a cleaner's unsettled tips are limited"
  expect broken_rule_from(before, "bo", db => db.tips.put("more", tip_of("bo", 2))) is none

  // A reopened week can take her over the limit, and she can still remove one.
  for id in ["more", "yet more"] { before.tips.insert(id, tip_of("ana", 3)) }
  expect broken_rule_from(before, "ana", db => remove_on_record(edit db, "more")) is none
}

test "a removed tip counts toward its finder's limit until its week is closed" {
  (finder_id, week) = (each("ana", "bo"), each(last_week(), march(1), march(15)))
  var before = sample_state()
  for id in 0..999 {
    before.removed_tips.insert("{id}", Private(finder_id, RemovedTip { ..removed_five(), week }))
  }

  expect broken_rule_from(before, "ana", db => db.tips.put("more", tip_of("ana", 2)))
    == if finder_id == "ana" and week != last_week() {
      "a cleaner's unsettled tips are limited"
    } else {
      none
    }
}

test "a cleaner can only tick so far back" {
  (user_id, days_back) = (each("bo", "sam"), each(730, 731))
  day = march(9).plus_days(-days_back) else panic("that's a date")
  expect broken_rule(user_id, db => db.cleanings.put(("101", day, user_id), Tick { is_late: true }))
    == if (user_id, days_back) == ("bo", 731) {
      "a cleaner can only tick so far back"
    } else {
      none
    }
}

test "a tip's currency never changes" {
  expect broken_rule("admin", db => db.hotel.name = "The Larches") is none
  expect broken_rule("admin", db => db.hotel.currency = :gbp) == "a tip's currency never changes"
}

test "only a supervisor closes or reopens a week" {
  expect broken_rule("sam", db => close_with(edit db, anas_alone(march(1)))) is none
  expect broken_rule("ana", db => close_with(edit db, anas_alone(march(1))))
    == "only a supervisor closes or reopens a week"
}

fn anas_alone(week: Week) -> Private<Tip> { settled_on("ana", stay_in("101", 1, 3), week) }

fn close_with(edit db: State, tip: Private<Tip>) {
  db.closed_weeks.put(march(1), signed_by("sam"))
  db.tips.put("five", tip)
}

test "a week is closed only once it's over" {
  expect broken_rule("sam", db => db.closed_weeks.put(march(each(2, 8, 15)), signed_by("sam")))
    == "a week is closed only once it's over"
}

test "a tip is settled in the week that it counts in" {
  rule = "a tip is settled in the week that it counts in"
  var before = sample_state()
  before.stays.put("first", stay_in("101", 1, 8))
  early = Payout { week: march(1), stay: stay_in("101", 1, 8), shares: [all_to("ana", 1)] }
  tip = Private("ana", Tip { room: "101", day: march(3), amount: 5.00, payout: early })
  expect broken_rule_from(before, "sam", db => close_with(edit db, tip)) == rule
}

test "closing a week settles every tip that counts in it or before it" {
  rule = "closing a week settles every tip that counts in it or before it"
  expect broken_rule("sam", db => db.closed_weeks.put(march(1), signed_by("sam"))) == rule

  // One that waits, or that counts in a later week, is left as it is.
  var before = sample_state()
  match each(0..3) {
    0 => { before.stays.remove("first") }
    1 => { before.cleanings.remove(("101", march(3), "ana")) }
    else => { before.stays.put("first", stay_in("101", 1, 8)) }
  }

  expect broken_rule_from(before, "sam", db => db.closed_weeks.put(march(1), signed_by("sam")))
    is none
}

test "a tip goes only to those who cleaned that room during that stay" {
  rule = "a tip goes only to those who cleaned that room during that stay"
  stay = stay_in("101", 1, 3)
  expect broken_rule("sam", db => close_with(edit db, settled_on("ana", stay, march(1)))) is none
  expect broken_rule(
    "sam",
    db => close_with(edit db, settled_on("ana", stay_in("101", 2, 3), march(1))),
  ) == rule

  (room, day) = each(("101", 1), ("101", 4), ("102", 3))
  expect broken_rule("sam", db => {
    db.cleanings.put((room, march(day), "bo"), Tick {})
    tell(edit db, "bo", note_of(:cleaning_added, room: room, day: day))
    close_with(edit db, settled_on("bo", stay, march(1)))
  }) == rule
}

// Ana's tip of 5.00 from the stay in room 101, with each share's cleaner, points and amount.
fn shared_as(parts: [(Text, Int, Money)]) -> Private<Tip> {
  shares = parts.map(((cleaner, points, amount)) => Share { cleaner, points, amount })
  payout = Payout { week: march(1), stay: stay_in("101", 1, 3), shares }
  Private("ana", Tip { room: "101", day: march(3), amount: 5.00, payout })
}

// Returns the rule that stops Sam from closing the week so, if Bo cleaned the day before Ana.
fn rule_against(parts: [(Text, Int, Money)], dues: [(Text, Money)]) -> Text? {
  var before = sample_state()
  before.cleanings.insert(("101", march(2), "bo"), Tick {})
  broken_rule_from(before, "sam", db => {
    close_with(edit db, shared_as(parts))
    for (person, due) in dues { db.ledgers.put((march(1), person), cash(due)) }
  })
}

// The same, with the cash that those shares call for.
fn rule_against_shares(parts: [(Text, Int, Money)]) -> Text? {
  to_bo = parts.filter(part => part.0 == "bo").sum(part => part.2)
  rule_against(parts, [("ana", -to_bo), ("bo", to_bo)])
}

test "everyone who cleaned during a stay has one share of its tip" {
  rule = "everyone who cleaned during a stay has one share of its tip"
  expect rule_against_shares([("ana", 2, 3.33), ("bo", 1, 1.67)]) is none
  expect rule_against_shares([("ana", 2, 5.00)]) == rule
  expect rule_against_shares([("ana", 2, 3.33), ("bo", 1, 1.67), ("bo", 1, 0.00)]) == rule
}

test "a share goes by its cleanings, and the checkout counts double" {
  rule = "a share goes by its cleanings, and the checkout counts double"
  expect rule_against_shares([("ana", 1, 2.50), ("bo", 1, 2.50)]) == rule
  expect rule_against_shares([("ana", 1, 1.67), ("bo", 2, 3.33)]) == rule
  expect rule_against_shares([("ana", 2, 2.50), ("bo", 1, 2.50)]) == rule
  expect rule_against_shares([("ana", 2, 3.32), ("bo", 1, 1.68)]) == rule
  expect rule_against_shares([("ana", 2, 3.35), ("bo", 1, 1.65)]) == rule
}

test "a saved tip's shares add up to it" {
  shares = [
    Share { cleaner: "ana", points: 1, amount: 1.67 },
    Share { cleaner: "bo", points: 2, amount: 3.33 },
  ]
  payout = Payout { week: march(1), stay: settled_stay(), shares }
  expect adds_up(payout, 5.00) and not adds_up(payout, 4.99) and not adds_up(payout, 5.01)
}

test "a settled tip changes only if its week is reopened" {
  rule = "a settled tip changes only if its week is reopened"
  expect broken_rule("sam", db => reopen(edit db)) is none

  expect broken_rule("sam", db => db.tips.remove("settled")) == rule
  expect broken_rule("sam", db => db.tips.put("settled", tip_of("ana", 1))) == rule
  expect broken_rule("sam", db => db.closed_weeks.remove(last_week())) == rule
  expect broken_rule("sam", db => {
    db.closed_weeks.put(march(1), signed_by("sam"))
    db.tips.put("settled", settled_on("bo", settled_stay(), march(1)))
  }) == rule

  // Nor can one be slipped into a week that's closed already, or settled in one that's still open.
  late = settled_on("ana", stay_in("101", 1, 3), each(last_week(), march(1)))
  expect broken_rule("ana", db => db.tips.put("five", late)) == rule
}

test "a settled stay and its cleanings don't change" {
  rule = "a settled stay and its cleanings don't change"
  expect broken_rule("sam", db => db.stays.remove("settled")) == rule
  expect broken_rule("bo", db => db.cleanings.remove(("109", last_sunday(), "bo"))) == rule
  expect broken_rule("ana", db => db.cleanings.put(("109", last_sunday(), "ana"), Tick {})) == rule
  expect broken_rule("bo", db => db.cleanings.put(("109", march(1), "bo"), Tick { is_late: true }))
    is none
}

fn cash(due: Money, paid: [Money] = []) -> Ledger {
  Ledger { due, handovers: paid.map(amount => Handover { amount, signed: signed_by("sam") }) }
}

fn reopen(edit db: State) {
  db.tips.put("settled", Private("ana", Tip { room: "109", day: last_sunday(), amount: 5.00 }))
  db.closed_weeks.remove(last_week())
  for person in ["ana", "bo"] { db.ledgers.remove((last_week(), person)) }
}

test "a ledger that an earlier release saved keeps its handover" {
  due: Money = each(-5.00, 5.00)
  expect Ledger.upgrade(LedgerV1 { due }) == cash(due)
  expect Ledger.upgrade(LedgerV1 { due, done: signed_by("sam") }) == cash(due, paid: [due])
}

test "only a supervisor ticks off cash" {
  paid = cash(-5.00, paid: [-5.00])
  expect broken_rule("sam", db => db.ledgers.put((last_week(), "ana"), paid)) is none
  expect broken_rule("ana", db => db.ledgers.put((last_week(), "ana"), paid))
    == "only a supervisor ticks off cash"
}

test "what's handed in for a week is what's received" {
  expect broken_rule("sam", db => {
    close_with(edit db, anas_alone(march(1)))
    db.ledgers.put((march(1), "ana"), cash(-2.00))
    db.ledgers.put((march(1), "bo"), cash(2.01))
  }) == "what's handed in for a week is what's received"
}

test "each person's cash is their shares less what they found" {
  parts: List<(Text, Int, Money)> = [("ana", 2, 3.33), ("bo", 1, 1.67)]
  expect rule_against(parts, [("ana", -1.67), ("bo", 1.67)]) is none

  // Each of these adds up to zero.
  rule = "each person's cash is their shares less what they found"
  expect rule_against(parts, []) == rule
  expect rule_against(parts, [("ana", -1.66), ("bo", 1.66)]) == rule
  expect rule_against(parts, [("ana", 1.67), ("bo", -1.67)]) == rule
  expect rule_against(parts, [("ana", -1.67), ("cy", 1.67)]) == rule
  expect rule_against(parts, [("ana", -1.67), ("bo", 1.67), ("cy", 1.00), ("di", -1.00)]) == rule
}

test "what's due changes only as its week is closed or reopened" {
  expect broken_rule("sam", db => {
    db.ledgers.put((last_week(), "ana"), cash(-1.00))
    db.ledgers.put((last_week(), "bo"), cash(1.00))
  }) == "what's due changes only as its week is closed or reopened"
}

// Bo is due 5.00, and has received 1.00 and then 2.00.
fn partly_paid() -> State {
  var db = sample_state()
  db.ledgers.put((last_week(), "bo"), cash(5.00, paid: [1.00, 2.00]))
  db
}

fn reopen_keeping_cash(edit db: State) {
  reopen(edit db)
  db.ledgers.put((last_week(), "bo"), cash(0.00, paid: [1.00, 2.00]))
}

fn undo_note(amount: Money) -> Correction {
  Correction {
    room: none,
    day: last_week(),
    change: :handover_undone(amount),
    signed: signed_by("sam"),
  }
}

// Returns the rule that stops Sam from leaving Bo with these handovers, and notes of these undos.
fn rule_against_paying(paid: [Money], undone: [Money] = []) -> Text? {
  broken_rule_from(partly_paid(), "sam", db => {
    db.ledgers.put((last_week(), "bo"), cash(5.00, paid: paid))
    for amount in undone { tell(edit db, "bo", undo_note(amount)) }
  })
}

test "a handover covers just what's left, and only the latest is undone" {
  rule = "a handover covers just what's left, and only the latest is undone"
  expect rule_against_paying([1.00, 2.00, 2.00]) is none
  expect rule_against_paying([1.00, 2.00, each(1.99, 2.01, 5.00, -2.00)]) == rule
  expect rule_against_paying([2.00, 1.00, 2.00]) == rule
  expect rule_against_paying([1.00, 4.00], undone: [2.00]) == rule
  expect rule_against_paying([2.00], undone: [1.00]) == rule
  expect rule_against_paying([], undone: [1.00, 2.00]) == rule
}

test "cash that has changed hands isn't forgotten, except by an undo that its person is told of" {
  expect rule_against_paying([1.00], undone: [2.00]) is none
  rule = "nobody's records are changed without a note to them"
  expect rule_against_paying([1.00]) == rule
  expect rule_against_paying([1.00], undone: [each(1.00, -2.00)]) == rule
  expect rule_against_paying([1.00, 2.00], undone: [2.00])
    == "a note tells only of a change that was made"

  expect broken_rule_from(partly_paid(), "sam", db => reopen_keeping_cash(edit db)) is none
  expect broken_rule_from(partly_paid(), "sam", db => reopen(edit db))
    == "a handover covers just what's left, and only the latest is undone"
}

test "cash is ticked off or undone only in a closed week" {
  rule = "cash is ticked off or undone only in a closed week"
  var reopened = partly_paid()
  reopen_keeping_cash(edit reopened)

  // That goes for the change that reopens it, too.
  (before, is_undo) = (each(partly_paid(), copy reopened), each(true, false))
  expect broken_rule_from(before, "sam", db => {
    reopen(edit db)
    paid: List<Money> = if is_undo { [1.00] } else { [1.00, 2.00, -3.00] }
    db.ledgers.put((last_week(), "bo"), cash(0.00, paid: paid))
    if is_undo { tell(edit db, "bo", undo_note(2.00)) }
  }) == rule
}

test "a reopened week with cash is closed again before any later one" {
  var before = partly_paid()
  reopen_keeping_cash(edit before)
  before.tips.remove("settled")
  expect broken_rule_from(before, "sam", db => db.closed_weeks.put(last_week(), signed_by("sam")))
    is none
  expect broken_rule_from(before, "sam", db => close_with(edit db, anas_alone(march(1))))
    == "a reopened week with cash is closed again before any later one"

  // The cash holds the currency too, with no tip left.
  before.tips.remove("five")
  expect broken_rule_from(before, "admin", db => db.hotel.currency = :gbp)
    == "a tip's currency never changes"
}

fn note_of(change: Change, room: Str = "101", day: Int = 3) -> Correction {
  Correction { room, day: march(day), change, signed: signed_by("sam") }
}

fn tell(edit db: State, person: Str, note: Correction) {
  db.corrections.put((person, "new {db.corrections.size()}"), Private(person, note))
}

// Makes one of the changes that Sam could make to Ana's records, and returns the notes it needs.
fn correct_ana(edit db: State, kind: Int) -> List<Correction> {
  match kind {
    0 => {
      db.cleanings.remove(("101", march(3), "ana"))
      [note_of(:cleaning_removed)]
    }
    1 => {
      db.cleanings.put(("102", march(2), "ana"), Tick {})
      [note_of(:cleaning_added, room: "102", day: 2)]
    }
    2 => {
      db.tips.remove("five")
      [note_of(:tip_removed(5.00))]
    }
    3 => {
      db.tips.put("five", tip_of("ana", 2))
      [note_of(:tip_removed(5.00)), note_of(:tip_added(5.00), day: 2)]
    }
    else => {
      for id in ["new", "newer"] { db.tips.put(id, tip_of("ana", 2)) }
      [note_of(:tip_added(5.00), day: 2), note_of(:tip_added(5.00), day: 2)]
    }
  }
}

test "nobody's records are changed without a note to them" {
  (kind, told) = (each(0..5), each("ana", "bo"))
  broken = broken_rule("sam", db => {
    for note in correct_ana(edit db, kind) { tell(edit db, told, note) }
  })

  expect broken
    == if told == "ana" { none } else { "nobody's records are changed without a note to them" }
}

test "a note doesn't count unless it says just what was changed, by whom and when" {
  (kind, slip) = (each(0..5), each(0..9))
  broken = broken_rule("sam", db => {
    var notes = correct_ana(edit db, kind)
    var note = notes.pop() else panic("each change needs a note")
    for other in notes { tell(edit db, "ana", other) }
    match slip {
      0 => note.room = "104"
      1 => note.day = march(4)
      2 => note.change = if kind == 0 { :cleaning_added } else { :cleaning_removed }
      3 => note.change = if kind == 2 { :tip_removed(5.01) } else { :tip_added(5.01) }
      4 => note.signed.by = "admin"
      5 => note.signed.at = Moment.epoch()
      6 => return db.corrections.put(("ana", "unreadable"), Private("bo", note))
      7 => return db.corrections.put(("bo", "misfiled"), Private("ana", note))
      else => return
    }

    tell(edit db, "ana", note)
  })

  expect broken == "nobody's records are changed without a note to them"
}

test "a note tells only of a change that was made" {
  rule = "a note tells only of a change that was made"
  expect broken_rule(each("bo", "sam"), db => tell(edit db, "ana", note_of(:cleaning_removed)))
    == rule
}

test "a tick that was taken back stays on record" {
  key: CleaningKey = ("101", march(2), "bo")
  expect broken_rule("bo", db => db.tipped_take_backs.put(key, TippedTakeBack {})) is none

  var before = sample_state()
  before.tipped_take_backs.insert(key, TippedTakeBack {})
  expect broken_rule_from(before, each("bo", "sam"), db => db.tipped_take_backs.remove(key))
    == "a tick that was taken back stays on record"
}

const lateness_rule = "a tick or a take-back is on record as late just if it is"

test "a tick is on record as late just if it is" {
  (user_id, day, is_late) = (each("bo", "sam"), each(8, 9), each(false, true))
  broken = broken_rule(user_id, db => {
    db.cleanings.put(("102", march(day), "bo"), Tick { is_late })
    if user_id == "sam" {
      tell(edit db, "bo", note_of(:cleaning_added, room: "102", day: day))
    }
  })

  expect broken == if is_late == ((user_id, day) == ("bo", 8)) { none } else { lateness_rule }
}

test "a take-back is on record as late just if it is" {
  (user_id, day, is_late) = (each("bo", "sam"), each(8, 9), each(false, true))
  key: CleaningKey = ("102", march(day), "bo")
  var before = sample_state()
  before.cleanings.insert(key, Tick {})
  broken = broken_rule_from(before, user_id, db => {
    if is_late { take_back_late(edit db, key) } else { db.cleanings.remove(key) }
    if user_id == "sam" {
      tell(edit db, "bo", note_of(:cleaning_removed, room: "102", day: day))
    }
  })

  expect broken == if is_late == ((user_id, day) == ("bo", 8)) { none } else { lateness_rule }
}

test "a late take-back stays on record until its tick is put back, and none is made up" {
  key: CleaningKey = ("102", march(8), "bo")
  expect broken_rule(each("ana", "sam"), db => db.late_take_backs.put(key, LateTakeBack {}))
    == lateness_rule

  var before = sample_state()
  take_back_late(edit before, key)
  (is_put_back, is_erased) = each((true, true), (true, false), (false, true))
  broken = broken_rule_from(before, "bo", db => {
    if is_put_back { db.cleanings.put(key, Tick { is_late: true }) }
    if is_erased { db.late_take_backs.remove(key) }
  })

  expect broken == if is_put_back and is_erased { none } else { lateness_rule }
}

test "a tip that its finder removes stays on record" {
  rule = "a tip that its finder removes stays on record"
  expect broken_rule("ana", db => db.tips.remove("five")) == rule

  var before = sample_state()
  remove_on_record(edit before, "five")
  expect broken_rule_from(before, each("ana", "sam"), db => db.removed_tips.remove("five")) == rule
}

test "a removed tip's record says just what it was, in the right week" {
  rule = "a removed tip's record says just what it was, in the right week"
  var record = removed_five()
  match each(0..5) {
    0 => record.room = "102"
    1 => record.day = march(2)
    2 => record.amount = 0.50
    3 => record.currency = :gbp
    else => record.week = march(8)
  }

  expect broken_rule("ana", db => {
    db.tips.remove("five")
    db.removed_tips.put("five", Private("ana", record))
  }) == rule

  // Nor can a tip be edited away, or a record be made up.
  expect broken_rule("ana", db => db.tips.put("five", tip_of("ana", 2))) == rule
  made_up = Private("ana", removed_five())
  expect broken_rule(each("ana", "bo"), db => db.removed_tips.put(each("five", "other"), made_up))
    == rule
}

test "a note of a correction is never changed" {
  expect broken_rule(each("ana", "sam"), db => db.corrections.remove(("ana", "old")))
    == "a note of a correction is never changed"
}
