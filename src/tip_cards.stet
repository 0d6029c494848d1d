// A tip as the page shows it, with everything that's needed to check the sums by hand.
import time { Date }
import ../share/calendar { Week }
import ../share/money { Money }
import ./access { FoundTip }
import ./account { Named }
import ./sharing { Share, Stay }
import ./standing { Standing }
import ./state { State }
import ./stays { StayDetails }

pub type Status = needs_stay | needs_cleanings | counts_in(Week)
pub data StayDay { key day: Date, cleaners: List<Named> }
pub data ShareLine { person: Named, points: Int, amount: Money }

// `days` are those on which a cleaning counts, so the last is the checkout. They're sent apart from
// the tips, since a long stay may have one for every day.
pub data StayCard { stay: StayDetails, days: List<StayDay> }

pub data TipCard {
  key id: Text,
  room: Text,
  day: Date,
  amount: Money,
  finder: Named,
  status: Status,
  stay: StayDetails?,
  shares: List<ShareLine>,
}

pub fn TipCard.new(db: State, found: FoundTip) -> TipCard {
  FoundTip { id, finder_id, tip, standing } = found
  TipCard {
    id,
    room: tip.room,
    day: tip.day,
    amount: tip.amount,
    finder: Named(db, finder_id),
    status: status_of(standing),
    stay: standing.stay().map(stay => StayDetails(stay)),
    shares: standing.payout().map(payout => share_lines(db, payout.shares)) else [],
  }
}

fn status_of(standing: Standing) -> Status {
  if standing.payout() is some(payout) { return :counts_in(payout.week) }
  if standing is :needs_stay { :needs_stay } else { :needs_cleanings }
}

// Returns each stay that any of these tips came from, once.
pub fn stays_of(db: State, tips: [FoundTip]) -> List<StayCard> {
  var cards = Map<Stay, StayCard>()
  for found in tips {
    if found.standing.stay() is some(stay) and not cards.has(stay) {
      cards[stay] = StayCard { stay: StayDetails(stay), days: days_of(db, stay) }
    }
  }

  cards.values()
}

fn days_of(db: State, stay: Stay) -> List<StayDay> {
  stay.days().map(day => StayDay {
    day,
    cleaners: db.cleanings_on(stay.room, day).map(done => Named(db, done.cleaner)),
  })
}

fn share_lines(db: State, shares: [Share]) -> List<ShareLine> {
  shares.map(share => ShareLine {
    person: Named(db, share.cleaner),
    points: share.points,
    amount: share.amount,
  })
}
