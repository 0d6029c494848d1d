// Where a tip stands: whether it can be shared yet, among whom, and in which week.
import ./sharing { Cleaning, Stay, are_in_proportion, is_during, pay_nobody_twice }
import ./state { Payout, State, Tip, is_their_day }

pub type Standing = needs_stay | needs_cleanings(Stay) | due(Payout) | settled(Payout)

pub fn of(db: State, tip: Tip) -> Standing {
  claim (result is :settled(_)) == (tip.payout is not none)
  claim if result is :settled(payout) { tip.payout == payout }
  claim if result is :due(payout) { is_shared_fairly(db, tip, payout) }
  claim if result is :due(payout) { db.is_week_for(payout.stay, payout.week) }

  // A tip waits only if it has no stay, or nobody cleaned during that stay.
  claim every id: Text {
    if result is :needs_stay and db.stays.row(id) is some(stay) {
      not is_their_day(stay, tip.room, tip.day)
    }
  }

  claim if result is :needs_cleanings(stay) {
    db.has_stay(stay)
      and is_their_day(stay, tip.room, tip.day)
      and (every cleaning: Cleaning {
        not (db.has_cleaning(cleaning) and is_during(stay, cleaning))
      })
  }

  if tip.payout is some(payout) { return :settled(payout) }

  stay = db.stay_on(tip.room, tip.day) else return :needs_stay
  cleanings = db.cleanings_during(stay)
  shares = sharing.share_out(tip.amount, stay, cleanings) else return :needs_cleanings(stay)
  :due(Payout { week: db.week_for(stay), stay, shares })
}

pub fn Standing.payout(self) -> Payout? {
  match self {
    :needs_stay | :needs_cleanings(_) => none
    :due(payout) | :settled(payout) => payout
  }
}

pub fn Standing.stay(self) -> Stay? {
  if self is :needs_cleanings(stay) { stay } else { @payout()?.stay }
}

pub fn Standing.gives_share_to(self, person_id: Str) -> Bool {
  @payout() is some(payout) and payout.shares.any(share => share.cleaner == person_id)
}

// ## What the claims mean, in terms of the saved rows

pub spec fn is_shared_fairly(db: State, tip: Tip, payout: Payout) -> Bool {
  Payout { stay, shares, .. } = payout
  db.has_stay(stay)
    and is_their_day(stay, tip.room, tip.day)
    and (every share in shares { has_cleaned(db, share.cleaner, stay) })
    and (every cleaning: Cleaning {
      if db.has_cleaning(cleaning) and is_during(stay, cleaning) {
        any share in shares { share.cleaner == cleaning.cleaner }
      }
    })
    and pay_nobody_twice(shares)
    and (every share in shares {
      share.points == stay.days().sum(day => db.points_on(day, share.cleaner, stay))
    })
    and are_in_proportion(shares, tip.amount)
    and shares.sum(share => share.amount.units) == tip.amount.units
}

pub spec fn has_cleaned(db: State, person: Str, stay: Stay) -> Bool {
  any cleaning: Cleaning {
    db.has_cleaning(cleaning) and cleaning.cleaner == person and is_during(stay, cleaning)
  }
}
