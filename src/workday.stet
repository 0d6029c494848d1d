// One person's day, with every room that they could tick.
import time { Date }
import server/backend { Now, User }
import ../share/calendar { days_of }
import ../share/money { Currency, Money }
import ./access { FoundTip, Viewer }
import ./account { Named }
import ./rooms
import ./state { State }

// Whose stay a cleaning on that day would count for.
pub type Guest = nobody | staying | checking_out

pub data Door {
  key room: Text,
  guest: Guest,
  is_done: Bool,
  is_locked: Bool,
  also_done_by: List<Text>,
}

pub data OwnTip { key id: Text, room: Text, amount: Money, is_settled: Bool }
pub data DayCount { key day: Date, rooms_done: Int }

pub data Workday {
  person: Named,
  day: Date,
  today: Date,
  week: List<DayCount>,
  doors: List<Door>,
  tips: List<OwnTip>,
  currency: Currency,
}

// With no `day` it's today, and with no `person_id` it's the user's own.
export query of(user: User, db: State, now: Now, day: Date?, person_id: Text?) -> Workday {
  viewer = access.reader(user)
  id = person_id else viewer.id
  viewer.check_acts_for(db, id)
  today = db.hotel.date_at(now)
  shown = day else today
  tip_ids = db.tips.all_with_key(it => it.finder, (id, shown)).keys()
  Workday {
    person: Named(db, id),
    day: shown,
    today,
    week: days_of(shown.monday()).map(date => day_count(db, id, date)),
    doors: rooms.in_order(db).map(room => door(db, viewer, id, room, shown)),
    tips: viewer.tips(db, tip_ids).map(found => OwnTip(found)),
    currency: db.hotel.currency,
  }
}

fn OwnTip.new(found: FoundTip) -> OwnTip {
  OwnTip {
    id: found.id,
    room: found.tip.room,
    amount: found.tip.amount,
    is_settled: found.tip.payout is not none,
  }
}

fn day_count(db: State, person_id: Str, day: Date) -> DayCount {
  DayCount { day, rooms_done: db.cleanings.count_by(it => it.cleaner, (person_id, day)) }
}

fn door(db: State, viewer: Viewer, person_id: Str, room: Str, day: Date) -> Door {
  cleaners = db.cleanings_on(room, day).map(cleaning => cleaning.cleaner)
  covering = db.stay_on(room, day)
  Door {
    room,
    guest: match covering {
      some(stay) => if stay.check_out == day { :checking_out } else { :staying }
      none => :nobody
    },
    is_done: cleaners.has(person_id),
    is_locked: covering is some(stay) and viewer.lock_on(db, stay) is not none,
    also_done_by: cleaners.filter(id => id != person_id).map(id => account.name_of(db, id)),
  }
}
