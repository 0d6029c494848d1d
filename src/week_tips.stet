// The tips that belong to one week, as far as a viewer may see them.
import ../share/calendar { Week, sunday_of }
import ./access { FoundTip, Viewer }
import ./balances { Balance, SharedTip }
import ./state { State }

// `carried_over` were found by the week's end, but are waiting or count in a later one.
pub data WeekTips { counted: List<FoundTip>, carried_over: List<FoundTip> }

pub fn WeekTips.new(db: State, viewer: Viewer, week: Week) -> WeekTips {
  var tips = WeekTips { counted: [], carried_over: [] }
  for found in viewer.tips(db, db.tips.all().keys()) {
    counts_in = found.standing.payout()?.week
    if counts_in == week {
      tips.counted.push(found)
    } else if found.tip.day <= sunday_of(week)
        and (counts_in is none or (counts_in else week) > week) {
      tips.carried_over.push(found)
    }
  }

  tips
}

pub fn WeekTips.balances(self) -> Map<Text, Balance> {
  balances.tally(@counted.map(found => SharedTip {
    finder: found.finder_id,
    amount: found.tip.amount,
    shares: found.standing.payout()?.shares else panic("a tip only counts once it's shared"),
  }))
}
