// One person's week: what they hand in or receive, and the tips that make it up.
import time { Date }
import server/backend { Now, User }
import ../share/calendar { Week }
import ../share/money { Currency, Money }
import ./access { FoundTip }
import ./account { Named }
import ./balances { Balance }
import ./state { State }
import ./tip_cards { TipCard }
import ./week_tips { WeekTips }

pub data Statement {
  person: Named,
  week: Week,
  is_closed: Bool,
  today: Date,
  currency: Currency,
  found: Money,
  earned: Money,
  due: Money,
  tips: List<TipCard>,
  carried_over: List<TipCard>,
}

// With no `day` it's this week, and with no `person_id` it's the user's own.
export query of(user: User, db: State, now: Now, day: Date?, person_id: Text?) -> Statement {
  viewer = access.reader(user)
  id = person_id else viewer.id
  viewer.check_acts_for(db, id)
  today = db.hotel.date_at(now)
  week = (day else today).monday()
  tips = WeekTips(db, viewer, week)
  balance = tips.balances().get(id) else Balance {}
  Statement {
    person: Named(db, id),
    week,
    is_closed: db.is_closed(week),
    today,
    currency: db.hotel.currency,
    found: balance.found,
    earned: balance.earned,
    due: balance.due(),
    tips: cards_for(db, id, tips.counted),
    carried_over: cards_for(db, id, tips.carried_over),
  }
}

// A supervisor may see every tip, but a statement has only those of the person that it's for.
fn cards_for(db: State, person_id: Str, tips: [FoundTip]) -> List<TipCard> {
  tips.filter(found => found.involves(person_id)).map(found => TipCard(db, found))
}
