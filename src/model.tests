// Plays three weeks of random work, mistakes, closings and reopenings against the server, and
// compares what everyone is told with a slow and plain working of the brief.
import calls { ExportCall, Seen }
import random
import server/scenarios { wait }
import ../share/money { Money, TipAmount }
import ./closing { closing_call }
import ./main { play }
import ./sharing { march }
import ./statement
import ./stays { in_march, stays_shown }
import ./team { Worker, team_on }
import ./tips

// Days are those of March, and people are positions in the team.
data Visit { room: Text, arrives: Int, leaves: Int }
data Job { room: Text, day: Int, person: Int }
data Find { room: Text, day: Int, person: Int, cents: Int }

// What the server has accepted.
data Diary { visits: List<Visit> = [], jobs: List<Job> = [], finds: List<Find> = [] }

// A ticket for each cleaning in the stay that this tip came from, and a second for a checkout.
fn Diary.tickets(self, find: Find) -> List<Job> {
  var tickets = List<Job>()
  for visit in @visits {
    if visit.room != find.room or find.day <= visit.arrives or find.day > visit.leaves { continue }
    in_room = @jobs.filter(job => job.room == visit.room)
    tickets.append(in_room.filter(job => visit.arrives < job.day <= visit.leaves))
    tickets.append(in_room.filter(job => job.day == visit.leaves))
  }

  tickets
}

fn is_accepted(worker: Worker, call: ExportCall<()>) -> Bool {
  worker.client.send(call) catch error {
    expect error.kind is :invalid | :forbidden
    return false
  }

  true
}

fn take_step(edit diary: Diary, edit rng: random.Rng, people: [Worker], today: Int) {
  (sam, person) = (people[0], rng.below(people.size))
  (room, day) = (Text("10{1 + rng.below(2)}"), max(1, today - rng.below(9)))
  actor = if rng.below(4) == 0 { sam } else { people[person] }
  match rng.below(20) {
    0..=7 => {
      (job, is_done) = (Job { room, day, person }, rng.below(5) > 0)
      if not is_accepted(actor, people[person].tick(room, day, is_done: is_done)) { return }
      diary.jobs.retain(other => other != job)
      if is_done { diary.jobs.push(job) }
    }
    8..=10 => {
      // Every amount is different, so that one stands for its tip.
      cents = rng.below(15) * 200 + diary.finds.size + 1
      amount = TipAmount.of(Money.units(cents)) else panic("that's in range")
      actor.client.send(Server.tips.add(people[person].id, march(day), room, amount))
      diary.finds.push(Find { room, day, person, cents })
    }
    11..=14 => {
      leaves = day + 1 + rng.below(5)
      if is_accepted(sam, Server.stays.add(in_march(room, day, leaves))) {
        diary.visits.push(Visit { room, arrives: day, leaves })
      }
    }
    15 => {
      stay = stays_shown(sam.client, day).first() else return
      if is_accepted(sam, Server.stays.remove(Seen.of(stay))) {
        diary.visits.retain(it => in_march(it.room, it.arrives, it.leaves) != stay.details)
      }
    }
    16..=18 => { _ = is_accepted(sam, closing_call(sam, max(1, day - 3))) }
    else => {
      _ = is_accepted(sam, Server.closing.reopen(march(day).monday()))
    }
  }
}

// Returns what the person is due in all, after comparing their statements with the diary.
fn check_statements(diary: Diary, worker: Worker, person: Int) -> Money {
  weeks = [1, 8, 15, 22].map(day => worker.client.send(Server.statement.of(march(day), none)))
  counted = weeks.flat_map(week => week.tips)
  var due = 0
  for find in diary.finds {
    tickets = diary.tickets(find)
    own = tickets.count(job => job.person == person)
    cards = counted.filter(card => card.amount.units == find.cents)
    is_listed = not tickets.is_empty() and (own > 0 or find.person == person)
    expect cards.size == if is_listed { 1 } else { 0 }
    card = cards.first() else continue

    share = card.shares.first_where(it => it.person.id == worker.id)?.amount.units else 0
    exact = find.cents * own
    expect exact / tickets.size <= share <= exact.ceil_div(tickets.size)
    due += share - if find.person == person { find.cents } else { 0 }
  }

  total = weeks.sum(week => week.due)
  expect total.units == due
  total
}

test "every tip is counted once, for just the right people, however the weeks go" with scenarios {
  set_time_limit(5m)
  seed = each(0..24)
  play(() => {
    team = team_on(1)
    people = [team.sam, team.ana, team.bo, team.cy]
    var diary = Diary {}, rng = random.new(seed)
    for today in 1..=21 {
      for _ in 0..8 { take_step(edit diary, edit rng, people, today) }
      wait(24h)
    }

    var all_due: Money = 0.00
    for person, worker in people { all_due += check_statements(diary, worker, person) }
    expect all_due == 0.00
  })
}
