// The tips that belong to one week, as far as a viewer may see them.
part week_tips_lemmas

import ../share/calendar { Week, sunday_of }
import ../share/money { Money }
import ./access { FoundTip, Viewer, saved_tip }
import ./balances { Balance, SharedTip }
import ./state { State }

// `carried_over` were found by the week's end, but are waiting or count in a later one.
pub data WeekTips { counted: List<FoundTip>, carried_over: List<FoundTip> }

pub fn WeekTips.new(db: State, viewer: Viewer, week: Week) -> WeekTips {
  // Nothing that's hidden from a cleaner would have changed their own figures.
  claim every person: Text {
    every column: Column {
      if viewer.is_supervisor or viewer.id == person {
        result.counted.sum(found => cents_from(found, person, column))
          == cents_for(db, week, person, column)
      }
    }
  }

  ids = ids_to_try(db, week)
  tips = viewer.tips(db, ids)
  counted = tips.filter(found => found.standing.payout()?.week == week)
  prove every person: Text {
    every column: Column {
      if viewer.is_supervisor or viewer.id == person {
        counted.sum(found => cents_from(found, person, column))
          == cents_for(db, week, person, column)
      }
    }
  } by {
    counts_every_tip(db, viewer, week, ids, tips, person, column)
  }

  WeekTips {
    counted,
    carried_over: tips.filter(found => found.tip.day <= sunday_of(week) and is_after(found, week)),
  }
}

fn ids_to_try(db: State, week: Week) -> List<Text> {
  claim result.all_distinct(id => id)
  claim every id in result { db.tips.row(id) is not none }
  claim every id in result {
    if saved_tip(db, id) is some(saved) { (saved.tip.payout is not none) == db.is_closed(week) }
  }

  claim every id: Text {
    if saved_tip(db, id) is some(saved) and counts_in(db, saved, week) { result.has(id) }
  }

  if db.is_closed(week) { db.tip_ids_settled_in(week) } else { db.unsettled_tip_ids() }
}

fn is_after(found: FoundTip, week: Week) -> Bool {
  payout = found.standing.payout() else return true
  payout.week > week
}

fn unsettled(db: State, viewer: Viewer) -> List<FoundTip> {
  viewer.tips(db, db.unsettled_tip_ids())
}

// The open weeks in which any of the viewer's tips count, or in which cash has changed hands.
pub fn open_weeks(db: State, viewer: Viewer) -> Map<Week, WeekTips> {
  var weeks = Map<Week, WeekTips>()
  for week in db.reopened_with_cash() { weeks[week] = WeekTips { counted: [], carried_over: [] } }
  for found in unsettled(db, viewer) {
    payout = found.standing.payout() else continue
    weeks.get_or_insert(payout.week, WeekTips { counted: [], carried_over: [] }).counted.push(found)
  }

  weeks
}

pub fn WeekTips.balances(self) -> Map<Text, Balance> {
  claim every person: Text {
    every column: Column {
      cents_in(result.get(person), column)
        == @counted.sum(found => cents_from(found, person, column))
    }
  }

  balances.tally(@counted.map(found => SharedTip {
    finder: found.finder_id,
    amount: found.tip.amount,
    shares: found.standing.payout()?.shares else panic("a tip only counts once it's shared"),
  }))
}

// ## What the claims mean, in cents

pub type Column = found | earned

pub spec fn are_figures_of(
  db: State,
  week: Week,
  person: Text,
  found: Money,
  earned: Money,
  due: Money,
) -> Bool {
  found.units == cents_for(db, week, person, :found)
    and earned.units == cents_for(db, week, person, :earned)
    and due.units == earned.units - found.units
}

// What has changed hands is every saved handover, and with what's left it's exactly what's due.
pub spec fn is_cash_of(
  db: State,
  week: Week,
  person: Text,
  due: Money,
  paid: Money,
  left: Money,
) -> Bool {
  paid.units == db.cents_paid(week, person) and paid.units + left.units == due.units
}

pub spec fn WeekTips.has_figures_of(self, db: State, week: Week) -> Bool {
  every person: Text {
    every column: Column {
      @counted.sum(found => cents_from(found, person, column))
        == cents_for(db, week, person, column)
    }
  }
}

// What this person found or earned in a week, going by every saved tip, whoever may see it.
pub spec fn cents_for(db: State, week: Week, person: Text, column: Column) -> Int {
  db.tips.contents().keys().sum(id => cents_from_row(db, id, week, person, column))
}

spec fn cents_from_row(db: State, id: Text, week: Week, person: Text, column: Column) -> Int {
  saved = saved_tip(db, id) else return 0
  if counts_in(db, saved, week) { cents_from(saved, person, column) } else { 0 }
}

// A closed week has the tips that were settled in it, and an open one those that are due in it.
spec fn counts_in(db: State, found: FoundTip, week: Week) -> Bool {
  found.standing.payout()?.week == week and (found.tip.payout is not none) == db.is_closed(week)
}

spec fn cents_from(found: FoundTip, person: Text, column: Column) -> Int {
  if column is :found {
    return if found.finder_id == person { found.tip.amount.units } else { 0 }
  }

  payout = found.standing.payout() else return 0
  payout.shares.sum(share => if share.cleaner == person { share.amount.units } else { 0 })
}

pub spec fn cents_in(balance: Balance?, column: Column) -> Int {
  shown = balance else return 0
  if column is :found { shown.found.units } else { shown.earned.units }
}
