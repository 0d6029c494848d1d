// What a supervisor should look into before they close a week. None of it stops them.
import time { Date }
import ./account { Named }
import ./state { State }
import ./tip_cards { TipCard }

pub type Kind =
  | no_stay
  | no_cleanings
  | no_checkout_cleaning
  | several_cleaners
  | recorded_twice
  | taken_back

// `person` is whose day to open, to put it right.
pub data Doubt { kind: Kind, room: Text, day: Date, person: Named }

pub fn about(db: State, tips: [TipCard], today: Date) -> List<Doubt> {
  // Two tips from one stay raise the same doubts about its cleanings.
  var doubts = Map<(Kind, Text, Date, Text), Doubt>()
  for doubt in tips.flat_map(tip => about_one(tip, tips, today) + taken_back(db, tip)) {
    whose = if doubt.kind is :taken_back { doubt.person.id } else { "" }
    doubts[(doubt.kind, doubt.room, doubt.day, whose)] = doubt
  }

  doubts.values()
}

fn taken_back(db: State, tip: TipCard) -> List<Doubt> {
  keys = tip.days.flat_map(stay_day => db.taken_back.all().under((tip.room, stay_day.day)).keys())
  keys.filter(key => not db.cleanings.has(key)).map(((room, day, cleaner)) => Doubt {
    kind: :taken_back,
    room,
    day,
    person: Named(db, cleaner),
  })
}

fn about_one(tip: TipCard, tips: [TipCard], today: Date) -> List<Doubt> {
  on_its_day = Doubt { kind: :no_stay, room: tip.room, day: tip.day, person: tip.finder }
  if tip.status is :needs_stay { return [on_its_day] }
  if tip.status is :needs_cleanings { return [Doubt { ..on_its_day, kind: :no_cleanings }] }

  var doubts = List<Doubt>()
  if tips.count(other => looks_the_same(tip, other)) > 1 {
    doubts.push(Doubt { ..on_its_day, kind: :recorded_twice })
  }

  for stay_day in tip.days {
    if stay_day.cleaners.get(1) is some(person) {
      doubts.push(Doubt { kind: :several_cleaners, room: tip.room, day: stay_day.day, person })
    }
  }

  if tip.days.last() is some(checkout) and checkout.day <= today and checkout.cleaners.is_empty() {
    doubts.push(Doubt { ..on_its_day, kind: :no_checkout_cleaning, day: checkout.day })
  }

  doubts
}

fn looks_the_same(a: TipCard, b: TipCard) -> Bool {
  a.room == b.room and a.day == b.day and a.amount == b.amount
}
