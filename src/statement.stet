// One person's week: what they hand in or receive, and the tips that make it up.
import time { Date }
import server/backend { Now, User }
import ../share/calendar { Week }
import ../share/money { Currency, Money }
import ../share/roles { Role }
import ./access { FoundTip, Viewer }
import ./account { Named }
import ./balances { Balance }
import ./corrections { Notice }
import ./state { Handover, State }
import ./tip_cards { StayCard, TipCard }
import ./week_tips { WeekTips, are_figures_of, is_cash_of }

pub data Receipt { amount: Money, by: Text, on: Date }

// A week that's over, and some of whose cash has still to change hands.
pub data Reminder { key week: Week, left: Money, is_closed: Bool }

pub data Statement {
  person: Named,
  week: Week,
  is_closed: Bool,
  today: Date,
  currency: Currency,
  found: Money,
  earned: Money,
  due: Money,
  paid: Money,
  left: Money,
  receipts: List<Receipt>,
  other_weeks: List<Reminder>,
  tips: List<TipCard>,
  carried_over: List<TipCard>,
  stays: List<StayCard>,
  corrections: List<Notice>,
}

// With no `day` it's this week, and with no `person_id` it's the user's own.
export query of(user: User, db: State, now: Now, day: Date?, person_id: Text?) -> Statement {
  claim if succeeds {
    result.person.id == (person_id else user.id)
      and result.week == (day else db.hotel.date_at(now)).monday()
      and are_figures_of(db, result.week, result.person.id, result.found, result.earned, result.due)
      and is_cash_of(db, result.week, result.person.id, result.due, result.paid, result.left)
  }

  // Nobody is refused their own, and no cleaner is given another's.
  claim if (person_id else user.id) == user.id { succeeds }
  claim if succeeds {
    result.person.id == user.id or user.role >= Role.supervisor.rank()
  }

  viewer = access.reader(user)
  id = person_id else viewer.id
  viewer.check_acts_for(db, id)
  today = db.hotel.date_at(now)
  week = (day else today).monday()
  tips = WeekTips(db, viewer, week)
  balance = tips.balances().get(id) else Balance {}
  ledger = db.ledger(week, id)

  // A supervisor may see every tip, but a statement has only those of the person that it's for.
  counted = tips.counted.filter(found => found.involves(id))
  carried_over = tips.carried_over.filter(found => found.involves(id))
  Statement {
    person: Named(db, id),
    week,
    is_closed: db.is_closed(week),
    today,
    currency: db.hotel.currency,
    found: balance.found,
    earned: balance.earned,
    due: balance.due(),
    paid: ledger.paid(),
    left: balance.due() - ledger.paid(),
    receipts: ledger.handovers.map(handover => Receipt(db, handover)),
    other_weeks: reminders_for(db, viewer, id, today).filter(other => other.week != week),
    tips: counted.map(found => TipCard(db, found)),
    carried_over: carried_over.map(found => TipCard(db, found)),
    stays: tip_cards.stays_of(db, counted + carried_over),
    corrections: corrections.in_week(db, viewer, id, week),
  }
}

fn Receipt.new(db: State, handover: Handover) -> Receipt {
  Handover { amount, signed } = handover
  Receipt { amount, by: account.name_of(db, signed.by), on: db.hotel.date_at(signed.at) }
}

fn reminders_for(db: State, viewer: Viewer, person_id: Str, today: Date) -> List<Reminder> {
  var reminders = db.ledgers
    .all_with_key(it => it.outstanding, person_id)
    .map(row => Reminder { week: row.key().0, left: row.value().left(), is_closed: true })
    .filter(reminder => db.is_closed(reminder.week))

  for week, tips in week_tips.open_weeks(db, viewer) {
    left =
      (tips.balances().get(person_id) else Balance {}).due() - db.ledger(week, person_id).paid()
    if week < today.monday() and left != 0.00 {
      reminders.push(Reminder { week, left, is_closed: false })
    }
  }

  reminders.sorted_by(reminder => reminder.week)
}
