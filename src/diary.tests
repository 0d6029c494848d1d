// A slow and plain working of SPEC.md and NOTES.md, which model.tests compares the server with. It
// shares no code with the server. Days are those of March, and a week is its Monday. People are
// positions in the team, in the order that they were invited, and 0 is the supervisor.

pub const team_size = 4

pub data Visit { room: Text, arrives: Int, leaves: Int }
pub data Job { room: Text, day: Int, person: Int }

// A tick, or a take-back, by `actor` on the day `on`.
pub data Tap { job: Job, is_done: Bool, actor: Int, on: Int }

// `cents` has an item for each person, which is none if they have no share.
pub data Split { week: Int, visit: Visit, cents: List<Int?> }
pub data Find { room: Text, day: Int, person: Int, cents: Int, settled: Split? = none }

// Cash that a person received for a week, or handed in if it's below zero.
pub data Payment { week: Int, person: Int, cents: Int }

// What an import added, less what's been changed or removed since, and what it took away.
pub data Import { added: List<Visit>, gone: List<Visit> }

// Each method that edits one returns whether that's allowed, and changes nothing if it isn't.
pub data Diary {
  today: Int = 1,
  visits: List<Visit> = [],
  jobs: List<Job> = [],
  taken_back: List<Job> = [],  // by their own cleaner, once the stay had a tip
  history: List<Tap> = [],
  finds: List<Find> = [],
  removed: List<(Find, Int)> = [],  // by their finder, with the week whose sheet lists them
  closed: List<Int> = [],
  payments: List<Payment> = [],
  undone: List<(Payment, Int)> = [],  // with the day of the undo
  last_import: Import? = none,
}

pub fn monday_of(day: Int) -> Int { day - (day - 1) % 7 }

// ## Sharing

fn Visit.has(self, room: Str, day: Int) -> Bool { room == @room and @arrives < day <= @leaves }

pub fn Diary.is_closed(self, week: Int) -> Bool { @closed.any(closed => closed >= week) }

// Returns none while the tip waits.
pub fn Diary.split(self, find: Find) -> Split? {
  if find.settled is some(settled) { return settled }
  visit = try @visits.first_where(it => it.has(find.room, find.day))

  // A ticket for each cleaning, and a second for a checkout.
  jobs = @jobs.filter(job => visit.has(job.room, job.day))
  tickets = jobs + jobs.filter(job => job.day == visit.leaves)
  if tickets.is_empty() { return none }

  var week = monday_of(visit.leaves)
  while @is_closed(week) { week += 7 }
  Split { week, visit, cents: deal(find.cents, tickets) }
}

fn deal(cents: Int, tickets: [Job]) -> List<Int?> {
  var shares = List<Int?>(), queue = List<(Int, Int, Int)>()
  for person in 0..team_size {
    days = tickets.filter(job => job.person == person).map(job => job.day)
    exact = cents * days.size
    shares.push(if days.is_empty() { none } else { exact / tickets.size })
    if days.max() is some(last_day) { queue.push((-(exact % tickets.size), -last_day, person)) }
  }

  spare = cents - shares.sum(share => share else 0)
  for (_, _, person) in queue.sorted()[..spare] { shares[person] = (shares[person] else 0) + 1 }
  shares
}

pub fn Diary.finds_in(self, week: Int) -> List<Find> {
  @finds.filter(find => @split(find)?.week == week)
}

pub fn Diary.share_of(self, find: Find, person: Int) -> Int? { (try @split(find)).cents[person] }

pub fn Diary.found(self, week: Int, person: Int) -> Int {
  @finds_in(week).filter(find => find.person == person).sum(find => find.cents)
}

pub fn Diary.due(self, week: Int, person: Int) -> Int {
  @finds_in(week).sum(find => @share_of(find, person) else 0) - @found(week, person)
}

// ## Cleanings and tips

fn may_act_for(actor: Int, person: Int) -> Bool { actor == 0 or actor == person }

fn Diary.is_settled(self, visit: Visit) -> Bool { @finds.any(find => find.settled?.visit == visit) }

pub fn Diary.tick(edit self, actor: Int, job: Job, is_done: Bool) -> Bool {
  if not may_act_for(actor, job.person) { return false }
  if @jobs.has(job) == is_done { return true }
  if job.day > @today { return false }
  if @visits.first_where(it => it.has(job.room, job.day)) is some(visit) {
    if @is_settled(visit) or (actor != 0 and @is_closed(monday_of(visit.leaves))) { return false }
    if not is_done and actor == job.person and @finds.any(find => visit.has(find.room, find.day)) {
      if not @taken_back.has(job) { @taken_back.push(job) }
    }
  }

  if is_done { @jobs.push(job) } else { @jobs.retain(other => other != job) }
  @history.push(Tap { job, is_done, actor, on: @today })
  true
}

// The ticks that a supervisor has to be told of, wherever these tips are listed.
pub fn Diary.taken_back_from(self, finds: [Find]) -> List<Job> {
  visits = @visits.filter(visit => finds.any(find => visit.has(find.room, find.day)))
  @taken_back.filter(job => not @jobs.has(job) and visits.any(it => it.has(job.room, job.day)))
}

// The jobs whose last tap was late, and was a tick, or else a take-back.
fn Diary.late(self, is_done: Bool) -> List<Job> {
  var last_taps = Map<Job, Tap>()
  for tap in @history { last_taps[tap.job] = tap }
  last_taps.values()
    .filter(tap => tap.is_done == is_done and tap.actor == tap.job.person and tap.on > tap.job.day)
    .map(tap => tap.job)
}

pub fn Diary.late_ticks_for(self, finds: [Find]) -> List<Job> {
  visits = @visits.filter(visit => finds.any(find => visit.has(find.room, find.day)))
  @late(true).filter(job => visits.any(it => it.has(job.room, job.day)))
}

pub fn Diary.late_take_backs(self, week: Int, person: Int) -> Int {
  @late(false).count(job => job.person == person and monday_of(job.day) == week)
}

// Whether it counts, isn't settled yet, and has the room, day and amount of any other tip.
pub fn Diary.is_recorded_twice(self, find: Find) -> Bool {
  alike = @finds.count(it => (it.room, it.day, it.cents) == (find.room, find.day, find.cents))
  alike > 1 and find.settled is none and @split(find) is not none
}

pub fn Diary.add_find(edit self, actor: Int, find: Find) -> Bool {
  if not may_act_for(actor, find.person) or find.day > @today { return false }
  @finds.push(find)
  true
}

pub fn Diary.remove_find(edit self, actor: Int, find: Find) -> Bool {
  if not may_act_for(actor, find.person) or find.settled is not none { return false }
  if actor == find.person {
    @removed.push((find, @split(find)?.week else monday_of(@today)))
  }

  _ = @finds.remove(@finds.find(find) else panic("only a recorded tip is removed"))
  true
}

// ## Stays

// `was` is none for a new stay, and `wanted` is none to remove one.
pub fn Diary.change_visit(edit self, was: Visit?, wanted: Visit?) -> Bool {
  if was is some(visit) and @is_settled(visit) { return false }
  var visits = @visits.filter(visit => was != visit)
  if wanted is some(visit) {
    if visit.leaves <= visit.arrives { return false }
    for night in visit.arrives..visit.leaves {
      if visits.any(it => it.room == visit.room and it.arrives <= night < it.leaves) {
        return false
      }
    }

    visits.push(visit)
  }

  @visits = visits
  if was != wanted and edit @last_import is some(last) { last.added.retain(visit => was != visit) }
  true
}

// ## Importing

pub data Entry { visit: Visit, is_cancelled: Bool, has_extra_cell: Bool }

// A tip with its week and shares before and after, which are none while it waits.
pub data Move { find: Find, before: (Int, List<Int?>)?, after: (Int, List<Int?>)? }

// `skipped` has positions in the list.
pub data Outcome {
  added: List<Visit> = [],
  replaced: List<Visit> = [],
  removed: List<Visit> = [],
  unchanged: List<Visit> = [],
  skipped: List<Int> = [],
  moves: List<Move> = [],
}

fn Entry.is_usable(self) -> Bool {
  Visit { room, arrives, leaves } = @visit
  ["101", "102", "103", "104"].has(room) and 1 <= leaves - arrives <= 366 and not @has_extra_cell
}

fn Visit.shares_a_night_with(self, other: Visit) -> Bool {
  for night in @arrives..@leaves {
    if @room == other.room and other.arrives <= night < other.leaves { return true }
  }

  false
}

fn once_each(visits: [Visit]) -> List<Visit> {
  Set.of(visits).keys().sorted_by(visit => (copy visit.room, visit.arrives))
}

fn Diary.judge(self, entries: [Entry]) -> Outcome {
  stays = entries.filter(it => not it.is_cancelled and it.is_usable()).map(it => it.visit)
  var outcome = Outcome {}
  for at, entry in entries {
    visit = entry.visit
    in_the_way = @visits.filter(saved => saved.shares_a_night_with(visit))
    is_locked = in_the_way.any(saved => @is_settled(saved))
    if not entry.is_usable() {
      outcome.skipped.push(at)
    } else if entry.is_cancelled {
      if stays.has(visit) or not @visits.has(visit) { continue }
      if is_locked { outcome.skipped.push(at) } else { outcome.removed.push(visit) }
    } else if stays.any(other => other != visit and other.shares_a_night_with(visit)) {
      outcome.skipped.push(at)
    } else if @visits.has(visit) {
      outcome.unchanged.push(visit)
    } else if is_locked {
      outcome.skipped.push(at)
    } else {
      outcome.added.push(visit)
      outcome.replaced += in_the_way
    }
  }

  Outcome {
    added: once_each(outcome.added),
    replaced: once_each(outcome.replaced.filter(visit => not outcome.removed.has(visit))),
    removed: once_each(outcome.removed),
    unchanged: once_each(outcome.unchanged),
    skipped: outcome.skipped,
  }
}

// Returns the diary as it would be if the supervisor typed each change, and what that would do.
pub fn Diary.with_list(self, entries: [Entry]) -> (Diary, Outcome) {
  var after = copy self, outcome = @judge(entries)
  for visit in outcome.replaced + outcome.removed { expect after.change_visit(visit, none) }
  for visit in outcome.added { expect after.change_visit(none, visit) }
  if after.visits != @visits {
    after.last_import = Import { added: outcome.added, gone: outcome.replaced + outcome.removed }
  }

  outcome.moves = @moves_to(after)
  (after, outcome)
}

fn Diary.moves_to(self, after: Diary) -> List<Move> {
  @finds
    .map(find => Move {
      find,
      before: @split(find).map(it => (it.week, it.cents)),
      after: after.split(find).map(it => (it.week, it.cents)),
    })
    .filter(move => move.before != move.after)
    .sorted_by(move => (move.find.day, copy move.find.room, move.find.cents, move.find.person))
}

// `stuck` has the stays that couldn't be removed, and then those that couldn't be entered again.
pub data Undoing {
  going: List<Visit> = [],
  returning: List<Visit> = [],
  stuck: List<Visit> = [],
  moves: List<Move> = [],
}

// The same for undoing the last import, if there's one to undo.
pub fn Diary.with_undo(self) -> (Diary, Undoing)? {
  last = try @last_import
  var after = Diary { ..self, last_import: none }, undoing = Undoing {}
  for visit in last.added {
    if after.change_visit(visit, none) {
      undoing.going.push(visit)
    } else {
      undoing.stuck.push(visit)
    }
  }

  for visit in once_each(last.gone) {
    if after.visits.has(visit) { continue }
    if after.change_visit(none, visit) {
      undoing.returning.push(visit)
    } else {
      undoing.stuck.push(visit)
    }
  }

  undoing.moves = @moves_to(after)
  (after, undoing)
}

// ## Weeks and cash

pub fn Diary.close(edit self, week: Int) -> Bool {
  if @is_closed(week) or @today < week + 7 { return false }
  if @payments.any(it => it.week < week and not @is_closed(it.week)) { return false }
  if @finds.any(find => find.settled is none and (@split(find)?.week else week) < week) {
    return false
  }

  @finds = @finds.map(find => {
    split = @split(find)
    if split?.week == week { Find { ..find, settled: split } } else { copy find }
  })

  @closed.push(week)
  true
}

pub fn Diary.reopen(edit self, week: Int) -> Bool {
  if @closed.last() != week { return false }
  for edit find in @finds {
    if find.settled?.week == week { find.settled = none }
  }

  _ = @closed.pop()
  true
}

pub fn Diary.paid(self, week: Int, person: Int) -> List<Int> {
  @payments.filter(it => it.week == week and it.person == person).map(it => it.cents)
}

pub fn Diary.left(self, week: Int, person: Int) -> Int {
  @due(week, person) - @paid(week, person).sum()
}

pub fn Diary.pay(edit self, week: Int, person: Int) -> Bool {
  cents = @left(week, person)
  if not @is_closed(week) or cents == 0 { return false }
  @payments.push(Payment { week, person, cents })
  true
}

pub fn Diary.undo_payment(edit self, week: Int, person: Int) -> Bool {
  if not @is_closed(week) { return false }
  at = @payments.find_last_where(it => it.week == week and it.person == person) else return false
  @undone.push((@payments.remove(at), @today))
  true
}
