// The tips that belong to one week, as far as a viewer may see them.
import ../share/calendar { Week, sunday_of }
import ./access { FoundTip, Viewer }
import ./balances { Balance, SharedTip }
import ./state { State }

// `carried_over` were found by the week's end, but are waiting or count in a later one.
pub data WeekTips { counted: List<FoundTip>, carried_over: List<FoundTip> }

pub fn WeekTips.new(db: State, viewer: Viewer, week: Week) -> WeekTips {
  if db.is_closed(week) {
    settled = viewer.tips(db, db.tips.all_with_key(it => it.week, week).keys())
    return WeekTips { counted: settled, carried_over: [] }
  }

  tips = unsettled(db, viewer).filter(found => found.tip.day <= sunday_of(week))
  WeekTips {
    counted: tips.filter(found => found.standing.payout()?.week == week),
    carried_over: tips.filter(found => is_after(found, week)),
  }
}

fn is_after(found: FoundTip, week: Week) -> Bool {
  payout = found.standing.payout() else return true
  payout.week > week
}

fn unsettled(db: State, viewer: Viewer) -> List<FoundTip> {
  viewer.tips(db, db.tips.all_by(it => it.unsettled).keys())
}

// The open weeks in which any of the viewer's tips count.
pub fn open_weeks(db: State, viewer: Viewer) -> Map<Week, WeekTips> {
  var weeks = Map<Week, WeekTips>()
  for found in unsettled(db, viewer) {
    payout = found.standing.payout() else continue
    weeks.get_or_insert(payout.week, WeekTips { counted: [], carried_over: [] }).counted.push(found)
  }

  weeks
}

pub fn WeekTips.balances(self) -> Map<Text, Balance> {
  balances.tally(@counted.map(found => SharedTip {
    finder: found.finder_id,
    amount: found.tip.amount,
    shares: found.standing.payout()?.shares else panic("a tip only counts once it's shared"),
  }))
}
