// A supervisor's sheet for one week: everyone's balance, and every tip.
import fields
import time { Date }
import unicode
import server/backend { Now, Staff, User }
import ../share/calendar { Week }
import ../share/money { Currency, Money }
import ./access { FoundTip, Removal, Viewer }
import ./account
import ./balances { Balance }
import ./closing { Stage }
import ./doubts { Doubt }
import ./handovers { Cash }
import ./lateness { LateTick }
import ./state { RemovedTip, State }
import ./statement
import ./take_backs { LateCount }
import ./tip_cards { StayCard, TipCard }
import ./week_tips { WeekTips, are_figures_of, is_cash_of }

// `paid` has changed hands, and `left` has still to. Like `due`, they're handed in if below zero.
pub data Line {
  key person_id: Text,
  name: Text,
  found: Money,
  earned: Money,
  due: Money,
  paid: Money,
  left: Money,
}

pub Line is fields.Fields

pub data Totals { week: Week, lines: List<Line> }

// A tip that its finder removed.
pub data RemovedLine {
  key id: Text,
  finder: Text,
  room: Text,
  day: Date,
  amount: Money,
  currency: Currency,
}

pub RemovedLine is fields.Fields

pub data Sheet {
  totals: Totals,
  stage: Stage,
  cash: List<Cash>,
  unfinished_weeks: List<Week>,
  today: Date,
  currency: Currency,
  tips: List<TipCard>,
  carried_over: List<TipCard>,
  stays: List<StayCard>,
  doubts: List<Doubt>,
  late_ticks: List<LateTick>,
  late_take_backs: List<LateCount>,
  removed_tips: List<RemovedLine>,
}

// `day` is any day of the week to show, or none for today.
export query week_of(staff: Staff, db: State, now: Now, day: Date?) -> Sheet {
  claim succeeds and result.totals.week == (day else db.hotel.date_at(now)).monday()
  claim succeeds and are_right(db, result.totals)
  claim succeeds and result.totals.lines.all_distinct(line => line.person_id)

  today = db.hotel.date_at(now)
  week = (day else today).monday()
  viewer = access.supervisor(staff)
  tips = WeekTips(db, viewer, week)
  counted = tips.counted.map(found => TipCard(db, found))
  carried_over = tips.carried_over.map(found => TipCard(db, found))
  stays = tip_cards.stays_of(db, tips.counted + tips.carried_over)
  earlier = if db.is_closed(week) { [] } else { settled_from(db, viewer, stays) }
  Sheet {
    totals: Totals(db, week, tips),
    stage: closing.stage_of(db, viewer, week, today),
    cash: handovers.of_week(db, week),
    unfinished_weeks: handovers.unfinished_weeks(db).filter(other => other != week),
    today,
    currency: db.hotel.currency,
    doubts: doubts.about(db, counted + carried_over, stays, earlier, today)
      .filter(doubt => not db.is_closed(week) or doubt.kind.outlasts_closing()),
    late_ticks: lateness.ticks_in(db, stays),
    late_take_backs: take_backs.late_in(db, week),
    removed_tips: removed_lines(db, viewer, week),
    tips: counted,
    carried_over,
    stays,
  }
}

fn settled_from(db: State, viewer: Viewer, stays: [StayCard]) -> List<FoundTip> {
  viewer.tips(
    db,
    stays.flat_map(card => db.tip_ids_settled_from(card.stay.room, card.stay.check_out)),
  )
}

fn removed_lines(db: State, viewer: Viewer, week: Week) -> List<RemovedLine> {
  lines = viewer.removals_in(db, week).map(removal => {
    Removal { id, finder_id, tip } = removal
    RemovedTip { room, day, amount, currency, .. } = tip
    RemovedLine { id, finder: account.name_of(db, finder_id), room, day, amount, currency }
  })

  lines.sorted_by(line => (line.day, copy line.room, line.amount))
}

pub fn Totals.new(db: State, week: Week, tips: WeekTips) -> Totals {
  claim result.week == week and result.lines.all_distinct(line => line.person_id)
  claim if tips.has_figures_of(db, week) { are_right(db, result) }

  balances = with_those_paid(db, week, tips.balances())
  lines = balances.map((person_id, balance) => Line {
    person_id,
    name: account.name_of(db, person_id),
    found: balance.found,
    earned: balance.earned,
    due: balance.due(),
    paid: db.ledger(week, person_id).paid(),
    left: balance.due() - db.ledger(week, person_id).paid(),
  })

  prove every line in lines {
    balances.get(line.person_id) is some(balance)
      and line.found == balance.found
      and line.earned == balance.earned
      and line.due.units == balance.earned.units - balance.found.units
  }

  prove every person: Text {
    if balances.has(person) { lines.any(line => line.person_id == person) }
  }

  prove if tips.has_figures_of(db, week) {
    every person: Text {
      week_tips.cents_in(balances.get(person), :found)
          == week_tips.cents_for(db, week, person, :found)
        and week_tips.cents_in(balances.get(person), :earned)
          == week_tips.cents_for(db, week, person, :earned)
    }
  }

  Totals { week, lines: lines.sorted_by(line => unicode.lower(line.name)) }
}

// Someone who was paid stays listed, even if they no longer have a share.
fn with_those_paid(db: State, week: Week, take balances: Map<Text, Balance>) -> Map<Text, Balance> {
  claim every person: Text {
    (result.get(person) else Balance {}) == ((old balances).get(person) else Balance {})
  }

  claim every person: Text { result.has(person) or db.ledgers.row((week, person)) is none }

  for (_, person_id) in db.ledgers.all().under(week).keys() {
    if not balances.has(person_id) { balances[person_id] = Balance {} }
  }

  balances
}

// Nothing calls this. It's here to be proved, for any rows, any two callers and any week.
pub fn statement_matches_sheet(user: User, staff: Staff, db: State, now: Now, day: Date?) -> Bool {
  claim succeeds and result

  own = statement.of(user, db, now, day, none)
  lines = week_of(staff, db, now, day).totals.lines
  figures = (own.found, own.earned, own.due, own.paid, own.left)
  line = lines.first_where(it => it.person_id == user.id)
    else return figures == (0.00, 0.00, 0.00, 0.00, 0.00)
  figures == (line.found, line.earned, line.due, line.paid, line.left)
}

// Whoever has no line has found, earned and been paid nothing.
spec fn are_right(db: State, totals: Totals) -> Bool {
  Totals { week, lines } = totals
  (every line in lines {
    are_figures_of(db, week, line.person_id, line.found, line.earned, line.due)
      and is_cash_of(db, week, line.person_id, line.due, line.paid, line.left)
  })
    and (every person: Text {
      lines.any(line => line.person_id == person)
        or (are_figures_of(db, week, person, 0.00, 0.00, 0.00) and db.cents_paid(week, person) == 0)
    })
}
