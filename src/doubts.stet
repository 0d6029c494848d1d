// What a supervisor should look into before they close a week. None of it stops them.
import time { Date }
import ../share/money { Money }
import ./access { FoundTip }
import ./account { Named }
import ./state { State }
import ./stays { StayDetails }
import ./take_backs
import ./tip_cards { StayCard, TipCard }

pub type Kind =
  | no_stay
  | no_cleanings
  | no_checkout_cleaning
  | several_cleaners
  | recorded_twice
  | taken_back  // from a stay that had a tip

// The others are mistakes to put right before closing. A take-back is about who may have looked at
// a tip, and can be made just as the week is being closed.
pub fn Kind.outlasts_closing(self) -> Bool { self is :taken_back }

// `person` is whose day to open, to put it right.
pub data Doubt { kind: Kind, room: Text, day: Date, person: Named }

// `stays` are those that the tips came from, and `earlier` those stays' tips from earlier weeks.
pub fn about(
  db: State,
  tips: [TipCard],
  stays: [StayCard],
  earlier: [FoundTip],
  today: Date,
) -> List<Doubt> {
  var lookalikes = Map<(Text, Date, Money), Int>()
  for tip in tips {
    lookalikes.get_or_insert((tip.room, tip.day, tip.amount), 0) += 1
  }

  for found in earlier {
    lookalikes.get_or_insert((found.tip.room, found.tip.day, found.tip.amount), 0) += 1
  }

  // A stay's cleanings are looked at once, with its first tip. No doubt is listed twice.
  var unchecked = Map.of(stays, card => (card.stay, card))
  var doubts = Map<(Kind, Text, Date, Text), Doubt>()
  for tip in tips {
    var found = about_tip(tip, lookalikes.get((tip.room, tip.day, tip.amount)) != 1)
    if tip.stay is some(stay) and unchecked.swap_remove(stay) is some(card) {
      if tip.status is :counts_in(_) { found += about_cleanings(card, tip.finder, today) }
      found += about_take_backs(db, card)
    }

    for doubt in found {
      whose = if doubt.kind is :taken_back { doubt.person.id } else { "" }
      doubts[(doubt.kind, doubt.room, doubt.day, whose)] = doubt
    }
  }

  doubts.values()
}

fn about_tip(tip: TipCard, has_lookalike: Bool) -> List<Doubt> {
  kind: Kind = match tip.status {
    :needs_stay => :no_stay
    :needs_cleanings => :no_cleanings
    :counts_in(_) if has_lookalike => :recorded_twice
    :counts_in(_) => return []
  }

  [Doubt { kind, room: tip.room, day: tip.day, person: tip.finder }]
}

fn about_cleanings(card: StayCard, finder: Named, today: Date) -> List<Doubt> {
  room = card.stay.room
  var doubts = List<Doubt>()
  for stay_day in card.days {
    if stay_day.cleaners.get(1) is some(person) {
      doubts.push(Doubt { kind: :several_cleaners, room, day: stay_day.day, person })
    }
  }

  if card.days.last() is some(checkout) and checkout.day <= today and checkout.cleaners.is_empty() {
    doubts.push(Doubt { kind: :no_checkout_cleaning, room, day: checkout.day, person: finder })
  }

  doubts
}

fn about_take_backs(db: State, card: StayCard) -> List<Doubt> {
  keys = card.days.flat_map(it => take_backs.tipped_on(db, card.stay.room, it.day))
  keys.map(((room, day, cleaner)) => Doubt {
    kind: :taken_back,
    room,
    day,
    person: Named(db, cleaner),
  })
}
