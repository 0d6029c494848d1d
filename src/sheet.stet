// A supervisor's sheet for one week: everyone's balance, and every tip.
import fields
import time { Date }
import unicode
import server/backend { Now, Staff }
import ../share/calendar { Week }
import ../share/money { Currency, Money }
import ./access
import ./account
import ./closing { Stage }
import ./doubts { Doubt }
import ./handovers { Cash }
import ./state { State }
import ./tip_cards { TipCard }
import ./week_tips { WeekTips }

pub data Line { key person_id: Text, name: Text, found: Money, earned: Money, due: Money }

pub Line is fields.Fields

pub data Totals { week: Week, lines: List<Line> }

pub data Sheet {
  totals: Totals,
  stage: Stage,
  cash: List<Cash>,
  unfinished_weeks: List<Week>,
  today: Date,
  currency: Currency,
  tips: List<TipCard>,
  carried_over: List<TipCard>,
  doubts: List<Doubt>,
}

// `day` is any day of the week to show, or none for today.
export query week_of(staff: Staff, db: State, now: Now, day: Date?) -> Sheet {
  today = db.hotel.date_at(now)
  week = (day else today).monday()
  viewer = access.supervisor(staff)
  tips = WeekTips(db, viewer, week)
  counted = tips.counted.map(found => TipCard(db, found))
  carried_over = tips.carried_over.map(found => TipCard(db, found))
  Sheet {
    totals: Totals(db, week, tips),
    stage: closing.stage_of(db, viewer, week, today),
    cash: handovers.of_week(db, week),
    unfinished_weeks: handovers.unfinished_weeks(db).filter(other => other != week),
    today,
    currency: db.hotel.currency,
    doubts: if db.is_closed(week) { [] } else { doubts.about(db, counted + carried_over, today) },
    tips: counted,
    carried_over,
  }
}

pub fn Totals.new(db: State, week: Week, tips: WeekTips) -> Totals {
  lines = tips.balances().map((person_id, balance) => Line {
    person_id,
    name: account.name_of(db, person_id),
    found: balance.found,
    earned: balance.earned,
    due: balance.due(),
  })

  Totals { week, lines: lines.sorted_by(line => unicode.lower(line.name)) }
}
