// Plays three weeks of random work, mistakes, closings and reopenings against the server and
// against the plain model in diary.tests. They have to allow the same steps, and give the same
// figures.
import calls { Edit, ExportCall, Seen }
import random
import server/scenarios { wait }
import ../share/money { Money, TipAmount }
import ./closing
import ./corrections { Notice }
import ./diary { Diary, Entry, Find, Job, Move, Outcome, Visit, monday_of, team_size }
import ./handovers { Cash }
import ./import_tips { Division, TipChange }
import ./import_undo { UndoPreview }
import ./imports { Preview }
import ./main { play }
import ./sheet { Sheet }
import ./statement
import ./stays { ShownStay, StayDetails }
import ./tip_cards { TipCard }
import ./tips
import ./scenes/chart { on_chart, stays_shown }
import ./scenes/days { in_march, march }
import ./scenes/lists { importing, line, preview_of, undo_shown, undoing_import }
import ./scenes/team { Worker, closing_call, found_by, team_on }

const weeks: [Int] = [1, 8, 15, 22]
const names: List<Text> = ["Sam", "Ana", "Bo", "Cy"]

// ## Taking a step in both

fn is_accepted<T: Owned>(
  worker: Worker,
  call: ExportCall<T>,
  refusals: [calls.CallErrorKind] = [:invalid, :forbidden],
) -> Bool {
  _ = worker.client.send(call) catch error {
    expect refusals.has(error.kind)
    return false
  }

  true
}

fn any_room(edit rng: random.Rng) -> Text { "10{1 + rng.below(2)}" }

// It's usually a recent one, and now and then tomorrow.
fn any_day(diary: Diary, edit rng: random.Rng) -> Int {
  if rng.below(20) == 0 { diary.today + 1 } else { max(1, diary.today - rng.below(9)) }
}

// Usually people act for themselves.
fn actor_for(person: Int, edit rng: random.Rng) -> Int {
  match rng.below(8) {
    0 | 1 => 0
    2 => rng.below(team_size)
    else => person
  }
}

fn tick(edit diary: Diary, edit rng: random.Rng, people: [Worker]) {
  fresh = Job {
    room: any_room(edit rng),
    day: any_day(diary, edit rng),
    person: rng.below(team_size),
  }

  is_done = rng.below(5) > 0
  job = if is_done { fresh } else { rng.choice(diary.jobs) else fresh }
  actor = actor_for(job.person, edit rng)
  call = people[job.person].tick(job.room, job.day, is_done: is_done)
  expect is_accepted(people[actor], call) == diary.tick(actor, job, is_done)
}

fn add_tip(edit diary: Diary, edit rng: random.Rng, people: [Worker]) {
  var cents = 1 + rng.below(if rng.below(4) == 0 { 5 } else { 3000 })
  var room = any_room(edit rng), day = any_day(diary, edit rng)

  // Now and then it's an earlier tip again, or differs from one only in its room, day or amount.
  if rng.below(3) == 0 and rng.choice(diary.finds) is some(earlier) {
    difference = rng.below(6)
    if difference != 0 { room = earlier.room }
    if difference != 1 { day = earlier.day }
    if difference != 2 { cents = earlier.cents }
  }

  find = Find { room, day, person: rng.below(team_size), cents }
  actor = actor_for(find.person, edit rng)
  amount = TipAmount.of(Money.units(cents)) else panic("that's in range")
  call = Server.tips.add(people[find.person].id, march(find.day), find.room, amount)
  expect is_accepted(people[actor], call) == diary.add_find(actor, find)
}

fn remove_tip(edit diary: Diary, edit rng: random.Rng, people: [Worker]) {
  find = rng.choice(diary.finds) else return
  listed = found_by(people[find.person], find.day)
  tip = listed.first_where(
    it => (it.room, it.amount.units, it.is_settled)
      == (find.room, find.cents, find.settled is not none)
  ) else panic("its finder sees it")
  actor = actor_for(find.person, edit rng)
  is_hidden = actor != 0 and actor != find.person and diary.share_of(find, actor) is none
  call = Server.tips.remove(tip.id)
  is_removed = if is_hidden {
    is_accepted(people[actor], call, refusals: [:not_found])
  } else {
    is_accepted(people[actor], call)
  }

  expect is_removed == diary.remove_find(actor, find)
}

fn details_of(visit: Visit) -> StayDetails { in_march(visit.room, visit.arrives, visit.leaves) }

fn add_stay(edit diary: Diary, edit rng: random.Rng, sam: Worker) {
  arrives = any_day(diary, edit rng)
  visit = Visit { room: any_room(edit rng), arrives, leaves: arrives + 1 + rng.below(5) }
  expect is_accepted(sam, Server.stays.add(details_of(visit))) == diary.change_visit(none, visit)
}

fn edit_stay(edit diary: Diary, edit rng: random.Rng, sam: Worker) {
  was = rng.choice(diary.visits) else return
  wanted = Visit {
    room: if rng.below(4) == 0 { any_room(edit rng) } else { copy was.room },
    arrives: max(1, was.arrives + rng.between(-1, 1)),
    leaves: (was.leaves + rng.between(-2, 2)).clamp(1, 28),
  }

  call = Server.stays.update(
    on_chart(sam.client, details_of(was)).id,
    Edit.of(details_of(was), details_of(wanted)),
  )
  expect is_accepted(sam, call) == diary.change_visit(was, wanted)
}

fn remove_stay(edit diary: Diary, edit rng: random.Rng, sam: Worker) {
  visit = rng.choice(diary.visits) else return
  call = Server.stays.remove(Seen.of(on_chart(sam.client, details_of(visit))))
  expect is_accepted(sam, call) == diary.change_visit(visit, none)
}

// Only the revision is the server's, as it is in `shown`.
fn cash_in(diary: Diary, people: [Worker], week: Int, person: Int, shown: [Cash]) -> Cash {
  Cash {
    week: march(week),
    person_id: people[person].id,
    handovers: diary.paid(week, person).map(cents => Money.units(cents)),
    left: Money.units(diary.left(week, person)),
    revision: shown.first_where(it => it.person_id == people[person].id)?.revision else "",
  }
}

// It's usually for the latest closed week, and now and then for one that may have been reopened.
fn tick_off_or_undo(edit diary: Diary, edit rng: random.Rng, people: [Worker]) {
  week = (if rng.below(3) == 0 { rng.choice(weeks) } else { diary.closed.last() }) else 1
  (person, is_undo) = (rng.below(team_size), rng.below(3) == 0)
  shown = people[0].client.send(Server.sheet.week_of(march(week))).cash
  seen = Seen.of(cash_in(diary, people, week, person, shown))
  call = if is_undo { Server.handovers.undo(seen) } else { Server.handovers.tick_off(seen) }
  expect is_accepted(people[0], call, refusals: [:not_found, :invalid])
    == if is_undo { diary.undo_payment(week, person) } else { diary.pay(week, person) }
}

fn take_step(edit diary: Diary, edit rng: random.Rng, people: [Worker]) {
  (sam, week) = (people[0], monday_of(max(1, diary.today - rng.below(15))))
  match rng.below(35) {
    0..=11 => tick(edit diary, edit rng, people)
    12..=16 => add_tip(edit diary, edit rng, people)
    17 => remove_tip(edit diary, edit rng, people)
    18..=21 => add_stay(edit diary, edit rng, sam)
    22 | 23 => edit_stay(edit diary, edit rng, sam)
    24 => remove_stay(edit diary, edit rng, sam)
    25..=27 => {
      expect is_accepted(sam, closing_call(sam, week)) == diary.close(week)
    }
    28 | 29 => {
      expect is_accepted(sam, Server.closing.reopen(march(week))) == diary.reopen(week)
    }
    else => tick_off_or_undo(edit diary, edit rng, people)
  }
}

// ## Comparing what people are told

// Each tip's amount, with each person's share of it.
type Listing = List<(Int, List<Int?>)>

fn listing_of_cards(cards: [TipCard], people: [Worker]) -> Listing {
  cards
    .sorted_by(card => (card.amount, card.day, copy card.room))
    .map(
      card => (
        card.amount.units,
        people.map(
          worker => card.shares.first_where(it => it.person.id == worker.id)?.amount.units
        ),
      )
    )
}

fn listing_of_finds(diary: Diary, finds: [Find]) -> Listing {
  finds
    .sorted_by(find => (find.cents, find.day, copy find.room))
    .map(find => (find.cents, List.filled_by(team_size, person => diary.share_of(find, person))))
}

// The tips that were found by the end of an open week, and that wait or count in a later one.
fn carried_over(diary: Diary, week: Int) -> List<Find> {
  if diary.is_closed(week) { return [] }
  diary.finds.filter(find => find.day < week + 7 and (diary.split(find)?.week else 99) > week)
}

fn check_sheet(diary: Diary, people: [Worker], week: Int) {
  shown = people[0].client.send(Server.sheet.week_of(march(week)))
  check_tips(shown, diary, people, week)
  check_take_backs(shown, diary, people, week)
  check_late_ticks(shown, diary, people, week)
  check_recorded_twice(shown, diary, week)
  check_removed_tips(shown, diary, week)
  check_balances(shown, diary, people, week)
  check_cash(shown, diary, people, week)
  check_unfinished_weeks(shown, diary, week)
}

// All the tips that a week's sheet lists.
fn listed_in(diary: Diary, week: Int) -> List<Find> {
  diary.finds_in(week) + carried_over(diary, week)
}

fn check_tips(shown: Sheet, diary: Diary, people: [Worker], week: Int) {
  expect listing_of_cards(shown.tips, people) == listing_of_finds(diary, diary.finds_in(week))
  expect listing_of_cards(shown.carried_over, people)
    == listing_of_finds(diary, carried_over(diary, week))
}

fn check_take_backs(shown: Sheet, diary: Diary, people: [Worker], week: Int) {
  pointed_out = shown.doubts.filter(doubt => doubt.kind is :taken_back)
  taken_back = diary.taken_back_from(listed_in(diary, week))
  expect pointed_out.map(doubt => (doubt.room, doubt.day, doubt.person.id)).sorted()
    == taken_back.map(job => (job.room, march(job.day), people[job.person].id)).sorted()

  for person, worker in people {
    expect shown.late_take_backs.filter(it => it.person.id == worker.id).sum(it => it.count)
      == diary.late_take_backs(week, person)
  }
}

fn check_late_ticks(shown: Sheet, diary: Diary, people: [Worker], week: Int) {
  late_ticks = diary.late_ticks_for(listed_in(diary, week))
  expect shown.late_ticks.map(tick => (tick.room, tick.day, tick.person_id)).sorted()
    == late_ticks.map(job => (job.room, march(job.day), people[job.person].id)).sorted()
}

fn check_recorded_twice(shown: Sheet, diary: Diary, week: Int) {
  pointed_out = shown.doubts.filter(doubt => doubt.kind is :recorded_twice)
  twice = listed_in(diary, week).filter(find => diary.is_recorded_twice(find))
  expect pointed_out.map(doubt => (doubt.room, doubt.day)).sorted()
    == Map.of(twice, find => ((find.room, march(find.day)), true)).keys().sorted()
}

fn check_removed_tips(shown: Sheet, diary: Diary, week: Int) {
  removed = diary.removed.filter(it => it.1 == week).map(it => it.0)
  expect shown.removed_tips.map(tip => (tip.finder, tip.room, tip.day, tip.amount.units)).sorted()
    == removed.map(find => (names[find.person], find.room, march(find.day), find.cents)).sorted()
}

fn check_balances(shown: Sheet, diary: Diary, people: [Worker], week: Int) {
  expect shown.totals.lines.sum(line => line.due) == 0.00
  for person, worker in people {
    (due, paid) = (diary.due(week, person), diary.paid(week, person))
    line = shown.totals.lines.first_where(it => it.person_id == worker.id)
    expect (line?.found.units else 0, line?.due.units else 0) == (diary.found(week, person), due)
    expect (line?.paid.units else 0, line?.left.units else 0) == (paid.sum(), due - paid.sum())
    expect paid.is_empty() or line is not none
  }
}

fn check_cash(shown: Sheet, diary: Diary, people: [Worker], week: Int) {
  for person, worker in people {
    has_cash = diary.is_closed(week)
      and (diary.due(week, person) != 0 or not diary.paid(week, person).is_empty())
    expect shown.cash.first_where(it => it.person_id == worker.id)
      == if has_cash { some(cash_in(diary, people, week, person, shown.cash)) } else { none }
  }
}

fn check_unfinished_weeks(shown: Sheet, diary: Diary, week: Int) {
  unfinished = weeks.filter(
    other => other != week
      and diary.is_closed(other)
      and List.filled_by(team_size, person => diary.left(other, person)).any(left => left != 0)
  )
  expect shown.unfinished_weeks == unfinished.map(other => march(other))
}

fn own_listing(diary: Diary, finds: [Find], person: Int) -> Listing {
  own = finds.filter(find => find.person == person or diary.share_of(find, person) is not none)
  listing_of_finds(diary, own)
}

fn check_statement(diary: Diary, people: [Worker], week: Int, person: Int) {
  shown = people[person].client.send(Server.statement.of(march(week), none))
  expect listing_of_cards(shown.tips, people) == own_listing(diary, diary.finds_in(week), person)
  expect listing_of_cards(shown.carried_over, people)
    == own_listing(diary, carried_over(diary, week), person)
  expect (shown.found.units, shown.due.units)
    == (diary.found(week, person), diary.due(week, person))
  expect shown.is_closed == diary.is_closed(week)

  paid = diary.paid(week, person)
  expect shown.receipts.map(receipt => receipt.amount.units) == paid
  expect (shown.paid.units, shown.left.units) == (paid.sum(), diary.left(week, person))

  undone = diary.undone.filter(((payment, day)) => {
    payment.person == person and (payment.week == week or monday_of(day) == week)
  })

  expect shown.corrections.filter(it => it.room is none)
    == undone.reversed().map(((payment, _)) => Notice {
      by: "Sam",
      room: none,
      day: march(payment.week),
      change: :handover_undone(Money.units(payment.cents)),
    })

  unpaid = weeks.filter(
    other => other != week and other + 7 <= diary.today and diary.left(other, person) != 0
  )
  expect shown.other_weeks.map(it => (it.week, it.left.units))
    == unpaid.map(other => (march(other), diary.left(other, person)))
}

// Checks every sheet, and the statements of this person, or else of everyone.
fn check_weeks(diary: Diary, people: [Worker], only: Int?) {
  for week in weeks {
    check_sheet(diary, people, week)
    for person in 0..team_size {
      if (only else person) == person { check_statement(diary, people, week, person) }
    }
  }
}

// ## Playing

// Runs a scene in a new hotel and a new diary, from this day. The first of its people is Sam.
fn play_from(today: Int, seed: Int, scene: fn(edit Diary, edit random.Rng, [Worker])) {
  play(() => {
    team = team_on(today)
    var diary = Diary { today }, rng = random.new(seed)
    scene(edit diary, edit rng, [team.sam, team.ana, team.bo, team.cy])
  })
}

// Each day up to the 22nd has this many random steps, and then `end_day`.
fn play_each_day(seed: Int, steps: Int, end_day: fn(edit Diary, edit random.Rng, [Worker])) {
  play_from(1, seed, (diary, rng, people) => {
    for today in 1..=22 {
      diary.today = today
      for _ in 0..steps { take_step(edit diary, edit rng, people) }
      end_day(edit diary, edit rng, people)
      wait(24h)
    }
  })
}

test "the server allows and shares just what a plain model does, however the weeks go"
    with scenarios {
  set_time_limit(5m)
  play_each_day(each(0..48), 10, (diary, _, people) => {
    // One person's turn each day, and everyone's at the end.
    check_weeks(diary, people, if diary.today == 22 { none } else { diary.today % team_size })
  })
}

// The test above seldom pays anyone twice for one week, so this dwells on that.
test "the server's cash is what a plain model's is, however often the weeks are reopened"
    with scenarios {
  set_time_limit(5m)
  play_from(15, each(0..12), (diary, rng, people) => {
    sam = people[0]
    for room in ["101", "102"] {
      for arrives in 1..13 by 4 {
        visit = Visit { room, arrives, leaves: arrives + 4 }
        sam.enters_stay(room, visit.arrives, visit.leaves)
        expect diary.change_visit(none, visit)
      }
    }

    for _ in 0..10 {
      for _ in 0..4 {
        tick(edit diary, edit rng, people)
        if rng.below(3) == 0 {
          remove_tip(edit diary, edit rng, people)
        } else {
          add_tip(edit diary, edit rng, people)
        }
      }

      // Each week is tried in either order, and cash is tried whether or not it was closed.
      for week in if rng.below(2) == 0 { [1, 8] } else { [8, 1] } {
        expect is_accepted(sam, closing_call(sam, week)) == diary.close(week)
        for _ in 0..4 { tick_off_or_undo(edit diary, edit rng, people) }
      }

      check_weeks(diary, people, rng.below(team_size))
      for week in [8, 1] {
        if rng.below(4) == 0 { break }
        expect is_accepted(sam, Server.closing.reopen(march(week))) == diary.reopen(week)
      }

      check_weeks(diary, people, rng.below(team_size))
    }
  })
}

// ## Importing

// It's often a saved stay, or a line that's there already, or one of those with other dates.
fn any_entry(diary: Diary, edit rng: random.Rng, earlier: [Entry]) -> Entry {
  arrives = any_day(diary, edit rng)
  fresh = Visit { room: any_room(edit rng), arrives, leaves: arrives + 1 + rng.below(5) }
  var visit = match rng.below(8) {
    0..=3 => rng.choice(diary.visits) else fresh
    4 => rng.choice(earlier)?.visit else fresh
    else => fresh
  }

  if rng.below(3) == 0 {
    visit.leaves = (visit.leaves + rng.between(-2, 3)).clamp(1, 28)
  }

  if rng.below(20) == 0 { visit.room = "999" }
  Entry { visit, is_cancelled: rng.below(4) == 0, has_extra_cell: rng.below(20) == 0 }
}

fn as_lines(entries: [Entry]) -> List<Text> {
  entries.map(entry => {
    Visit { room, arrives, leaves } = entry.visit
    status = if entry.is_cancelled { "Cancelled" } else { "In house" }
    line(room, arrives, leaves, status: status) + if entry.has_extra_cell { ",late" } else { "" }
  })
}

fn as_split(division: Division?, people: [Worker]) -> (Int, List<Int?>)? {
  Division { week, parts } = try division
  (week.day, people.map(worker => parts.first_where(it => it.person.id == worker.id)?.amount.units))
}

fn check_preview(shown: Preview, expected: Outcome, people: [Worker]) {
  expect shown.added == expected.added.map(details_of)
  expect shown.replaced == expected.replaced.map(details_of)
  expect shown.removed == expected.removed.map(details_of)
  expect shown.unchanged == expected.unchanged.size
  expect shown.skipped.map(it => it.number - 2) == expected.skipped
  expect as_moves(shown.tips, people) == expected.moves
}

fn as_moves(tips: [TipChange], people: [Worker]) -> List<Move> {
  tips.map(tip => Move {
    find: Find {
      room: tip.room,
      day: tip.day.day,
      person: names.find(tip.finder.name) else panic("they're on the team"),
      cents: tip.amount.units,
    },
    before: as_split(tip.before, people),
    after: as_split(tip.after, people),
  })
}

fn all_stays(sam: Worker) -> Set<ShownStay> {
  Set.of(weeks.flat_map(week => stays_shown(sam.client, week)))
}

fn check_stays(diary: Diary, sam: Worker) {
  expect Set.of(all_stays(sam).map(stay => stay.details)) == Set.of(diary.visits.map(details_of))
}

fn any_list(diary: Diary, edit rng: random.Rng) -> List<Entry> {
  var entries = List<Entry>()
  for _ in 0..=rng.below(6) { entries.push(any_entry(diary, edit rng, entries)) }
  entries
}

// The team goes on working between the preview and the confirmation.
fn import_a_list(edit diary: Diary, edit rng: random.Rng, people: [Worker]) {
  entries = any_list(diary, edit rng)
  (sam, lines) = (people[0], as_lines(entries))
  shown = preview_of(sam, lines)
  check_preview(shown, diary.with_list(entries).1, people)

  var shuffled = copy lines
  rng.shuffle(edit shuffled)
  reordered = preview_of(sam, shuffled)
  expect Preview { ..reordered, skipped: shown.skipped } == shown
  expect reordered.skipped.map(it => (shuffled[it.number - 2], it.reason.name)).sorted()
    == shown.skipped.map(it => (lines[it.number - 2], it.reason.name)).sorted()

  call = importing(sam, lines)
  for _ in 0..rng.below(5) { take_step(edit diary, edit rng, people) }
  (imported, outcome) = diary.with_list(entries)
  latest = preview_of(sam, lines)
  check_preview(latest, outcome, people)
  expect is_accepted(sam, call) == (latest == shown)
  if latest == shown { diary = imported }
  check_stays(diary, sam)

  if latest == shown {
    saved = all_stays(sam)
    sam.client.send(importing(sam, shuffled))
    expect all_stays(sam) == saved
  }
}

test "an import shows and does just what typing its stays into a plain model would" with scenarios {
  set_time_limit(5m)
  play_each_day(each(0..32), 6, (diary, rng, people) => {
    import_a_list(edit diary, edit rng, people)
    if diary.today % 3 == 1 { check_weeks(diary, people, diary.today % team_size) }
  })
}

// ## Undoing an import

// Returns the preview, once it's been compared with the model's.
fn checked_undo(diary: Diary, people: [Worker]) -> UndoPreview? {
  previewed = undo_shown(people[0])
  expect (previewed is none) == (diary.last_import is none)
  (shown, (_, expected)) = (try previewed, try diary.with_undo())
  expect shown.going == expected.going.map(details_of)
  expect shown.returning == expected.returning.map(details_of)
  expect shown.stuck.map(it => it.details) == expected.stuck.map(details_of)
  expect as_moves(shown.tips, people) == expected.moves
  shown
}

// The team goes on working between the preview and the confirmation.
fn undo_an_import(edit diary: Diary, edit rng: random.Rng, people: [Worker]) {
  shown = checked_undo(diary, people) else return
  call = undoing_import(people[0])
  for _ in 0..rng.below(5) { take_step(edit diary, edit rng, people) }
  is_as_shown = checked_undo(diary, people) == shown
  expect is_accepted(people[0], call) == is_as_shown
  if is_as_shown { diary = (diary.with_undo() else panic("it was previewed")).0 }
  check_stays(diary, people[0])
}

// The model isn't told of this import or its undo, so all that it says has to hold as it did.
fn import_and_undo(edit diary: Diary, edit rng: random.Rng, people: [Worker]) {
  (sam, entries) = (people[0], any_list(diary, edit rng))
  if diary.with_list(entries).0.visits == diary.visits { return }
  sam.client.send(importing(sam, as_lines(entries)))
  sam.client.send(undoing_import(sam))
  diary.last_import = none
  check_stays(diary, sam)
  check_weeks(diary, people, rng.below(team_size))
}

test "an undo shows and does just what typing the old stays into a plain model would"
    with scenarios {
  set_time_limit(5m)
  play_each_day(each(0..32), 8, (diary, rng, people) => {
    _ = checked_undo(diary, people)
    match rng.below(6) {
      0 => import_and_undo(edit diary, edit rng, people)
      1 | 2 => undo_an_import(edit diary, edit rng, people)
      else => import_a_list(edit diary, edit rng, people)
    }

    if diary.today % 3 == 1 { check_weeks(diary, people, diary.today % team_size) }
  })
}
