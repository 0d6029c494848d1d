import calls { Edit, Seen }
import server/access_test { Customer }
import server/request_search
import server/scenarios { TestClient, anonymous }
import server/two_worlds
import ../share/calendar { step }
import ../share/list_picks { LastPicks }
import ../share/roles { Role }
import ./account
import ./cleanings { Cleaning }
import ./closing
import ./handovers
import ./import_undo
import ./imports
import ./main { play }
import ./people
import ./rooms
import ./sheet { Totals }
import ./statement
import ./stays { StayDetails }
import ./tips
import ./workday
import ./scenes/accounts { joined, signed_in }
import ./scenes/chart { on_chart }
import ./scenes/days { in_march, march }
import ./scenes/lists { as_sent, line }
import ./scenes/team { Team, Worker, closing_call, found_by, team_on }

// This fails if a user can see or change what's another's, or use what's only for staff. It finds
// each export by itself. What the app is meant to share is listed here.
test "each route keeps users apart" with scenarios {
  set_time_limit(5m)
  access_test.run(play, set_up_users, [
    :shared("/_calls/account/join"),
    :shared("/_calls/reset/*"),
    :shared("/_calls/hotel/details /_calls/rooms/list"),
    // Anyone may do any room.
    :shared_input("/_calls/cleanings/set_done /_calls/tips/add", "room"),
    :shared_reply("/_calls/workday/of"),  // It says who else has done each room.
  ])
}

// The test above lets a `:shared` route send anything. These play a scene twice, changing only a
// secret, and fail if any route then sends an outsider something different.
test "only staff can tell what a member's email address is" with scenarios {
  set_time_limit(5m)
  two_worlds.run(play, worlds => {
    (admin, bo) = (signed_in("admin"), joined("bo"))
    _ = worlds.secretly_either(
      owner: admin,
      outsiders: [bo, anonymous()],
      () => admin.post_call(Server.people.invite("Ann", "ann@example.com", :cleaner)),
      () => admin.post_call(Server.people.invite("Ann", "amy@example.com", :cleaner)),
    )

    try_supervisors_calls([bo, anonymous()])
  })
}

// `two_worlds` has 6,000 calls for combining the inputs of all the queries that require up to
// three, and these two tests need about 4,400 for statement/of. If another query takes too many,
// the tests say "not tested". Don't quiet that by having the visitor call it too, which combines no
// more.
//
// Ana cleaned room 102 before its guest came and after they left, but not during their stay.
test "a cleaner can't tell that there's a tip which they neither found nor share in"
    with scenarios {
  set_time_limit(5m)
  is_settled = each(false, true)
  two_worlds.run(play, worlds => {
    Team { sam, ana, cy, .. } = team_on(8)
    sam.enters_stay("102", 2, 4)
    ana.cleans("102", [2, 5])
    cy.cleans("102", [3, 4])

    // Ana can't tick a day of the stay once its week is closed. The next test leaves it open.
    if not is_settled { sam.client.send(closing_call(sam, 1)) }
    _ = worlds.secretly(
      owner: cy.client,
      outsiders: [ana.client, anonymous()],
      () => cy.client.post_call(Server.tips.add(cy.id, march(4), "102", 6.00)),
    )

    ana.finds(1.00, "102", 5)
    if is_settled { sam.client.send(closing_call(sam, 1)) }
    _ = ana.client.post_call(ana.tick("102", 3))
    pry(ana, cy)
  })
}

type OpenStay = over | running | not_entered

// While a stay's week is open, Ana could tick one of its days, and would then rightly share in its
// tip. So she sends her own ticks here, and leaves none that counts.
test "nor can they tell while its stay's week is still open" with scenarios {
  set_time_limit(5m)
  stay = each(OpenStay.over, :running, :not_entered)
  ticking: List<Str> = if stay is :not_entered { [] } else { ["POST /_calls/cleanings/set_done"] }
  two_worlds.run(play, worlds => {
    Team { sam, ana, cy, .. } = team_on(8)
    if stay is not :not_entered {
      sam.enters_stay("102", 2, if stay is :over { 4 } else { 9 })
    }

    ana.cleans("102", [2])
    cy.cleans("102", [3, 4])

    // Ana shares another tip with Cy that week, and finds one of her own.
    sam.enters_stay("101", 3, 5)
    for worker in [copy ana, copy cy] { worker.cleans("101", [5]) }
    cy.finds(3.01, "101", 5)
    _ = worlds.secretly(
      owner: cy.client,
      outsiders: [ana.client, anonymous()],
      () => cy.client.post_call(Server.tips.add(cy.id, march(4), "102", 6.00)),
    )

    // A tick that's taken back is only noted if there's a tip, and she mustn't hear of that.
    for (room, day) in [("102", 3), ("102", 4), ("102", 1), ("103", 4)] {
      for is_done in [true, false] { ana.client.send(ana.tick(room, day, is_done: is_done)) }
    }

    ana.finds(1.00, "102", 5)
    pry(ana, cy)
  }, except: ticking)
}

// Ana removes the tip that she found on the 5th, and asks for her own and Cy's days and weeks.
fn pry(ana: Worker, cy: Worker) {
  _ = ana.client.post_call(Server.tips.remove(found_by(ana, 5)[0].id))
  for day in [1, 4, 8] {
    for person in [copy ana.id, copy cy.id] {
      _ = ana.client.post_call(Server.statement.of(march(day), person))
      _ = ana.client.post_call(Server.workday.of(march(day), person))
    }
  }

  try_supervisors_calls([ana.client, anonymous()])
}

// `two_worlds` can't make up arguments for these.
fn try_supervisors_calls(outsiders: [TestClient]) {
  for outsider in outsiders {
    _ = outsider.post_call(Server.stays.add(in_march("102", 2, 4)))
    _ = outsider.post_call(Server.closing.close(Seen.of(Totals { week: march(1), lines: [] })))
    _ = outsider.post_call(Server.closing.reopen(march(1)))
    lines = as_sent([line("102", 2, 5)])
    _ = outsider.post_call(Server.imports.preview(lines))
    _ = outsider.post_call(Server.imports.confirm(lines, LastPicks {}, Seen.of("")))
    _ = outsider.post_call(Server.import_undo.confirm(Seen.of("")))
  }
}

test "no request breaks a rule or crashes" (seed: request_search.Seed) with scenarios {
  set_time_limit(5m)
  request_search.run(play, seed, set_up_a_week)
}

// List what a lower role may use after `except`, so that a route that's added later is refused too.
const only_for_supervisors = """
  /_calls/people/* /_calls/hotel/* /_calls/rooms/* /_calls/stays/* /_calls/board/*
  /_calls/sheet/* /_calls/closing/* /_calls/handovers/* /_calls/imports/* /_calls/import_undo/*
  except /_calls/hotel/details /_calls/rooms/list
  """

const only_for_admins = """
  /_calls/hotel/update /_calls/people/* except /_calls/people/list /_calls/people/names
  /_calls/people/invite /_calls/people/withdraw /_calls/people/set_disabled
  """

// This is called for each of two users, on one server. If the test can't make an export work, it
// prints a line to add here, and a release waits for that.
fn set_up_users(name: Str) -> Customer {
  (user, signed_out, admin) = (joined(name), joined("old-{name}"), signed_in("admin"))
  expect signed_out.post("/_calls/sign_out", "").status() == 204
  clerk = joined("clerk-{name}", :supervisor)
  Worker { client: leaver, id: leaver_id } = Worker("left-{name}", :supervisor)
  room = room_of(name)
  admin.send(Server.rooms.add(room))
  for client in [copy user, copy leaver] {
    client.send(Server.tips.add(client.send(Server.account.me()).id, march(1), room, 5.00))
  }

  Customer {
    people: [user],
    staff: [copy admin, copy clerk],  // They may see every user's data.
    staff_only: [only_for_supervisors],
    refused: [(signed_out, "/_calls/account/me"), (clerk, only_for_admins)],
    leavers: [(leaver, admin.new_call(Server.people.set_disabled(leaver_id, true)))],
  }
}

// The search seldom gets through these steps by chance, so this takes each of them for it to vary.
fn set_up_a_week(name: Str) -> Customer {
  customer = set_up_users(name)
  (cleaner, clerk) = (copy customer.people[0], copy customer.staff[1])
  room = room_of(name)
  week = step(march(1), -7)
  (checkout, cleaner_id) = (step(week, 2), cleaner.send(Server.account.me()).id)
  short = StayDetails { room, check_in: week, check_out: step(week, 1) }
  clerk.send(Server.stays.add(short))
  longer = StayDetails { ..short, check_out: checkout }
  _ = clerk.send(Server.stays.update(on_chart(clerk, short).id, Edit.of(short, longer)))

  cleaner.send(
    Server.cleanings.set_done(Cleaning { room, day: checkout, cleaner: cleaner_id }, true)
  )
  clerk.send(Server.tips.add(clerk.send(Server.account.me()).id, checkout, room, 3.00))
  clerk.send(Server.closing.close(Seen.of(clerk.send(Server.sheet.week_of(week)).totals)))
  for is_done in [true, false] {
    cash = copy clerk.send(Server.sheet.week_of(week)).cash[0]
    clerk.send(
      if is_done {
        Server.handovers.tick_off(Seen.of(cash))
      } else {
        Server.handovers.undo(Seen.of(cash))
      }
    )
  }

  clerk.send(Server.closing.reopen(week))
  lines = as_sent(["{room},{week},{step(checkout, 1)}"])
  seen = Seen.of(clerk.send(Server.imports.preview(lines)).fingerprint)
  clerk.send(Server.imports.confirm(lines, LastPicks {}, seen))
  undo = clerk.send(Server.import_undo.preview()) else panic("that changed a stay")
  clerk.send(Server.import_undo.confirm(Seen.of(undo.fingerprint)))
  clerk.send(Server.stays.remove(Seen.of(on_chart(clerk, longer))))
  for role in [Role.supervisor, :cleaner] {
    _ = customer.staff[0].send(Server.people.set_role(cleaner_id, role))
  }

  customer
}

fn room_of(name: Str) -> Text {
  if name == access_test.names[0] { "101" } else { "201" }
}
