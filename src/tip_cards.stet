// A tip as the page shows it, with everything that's needed to check the sums by hand.
import time { Date }
import ../share/calendar { Week }
import ../share/money { Money }
import ./access { FoundTip }
import ./account { Named }
import ./sharing { Share, Stay }
import ./standing { Standing }
import ./state { State }

pub type Status = needs_stay | needs_cleanings | counts_in(Week)
pub data StayDay { key day: Date, cleaners: List<Named> }
pub data ShareLine { person: Named, points: Int, amount: Money }

// `days` are those of its stay on which a cleaning counts, so the last is the checkout.
pub data TipCard {
  key id: Text,
  room: Text,
  day: Date,
  amount: Money,
  finder: Named,
  status: Status,
  days: List<StayDay>,
  shares: List<ShareLine>,
}

pub fn TipCard.new(db: State, found: FoundTip) -> TipCard {
  FoundTip { id, finder_id, tip, standing } = found
  TipCard {
    id,
    room: tip.room,
    day: tip.day,
    amount: tip.amount,
    finder: Named(db, finder_id),
    status: status_of(standing),
    days: standing.stay().map(stay => days_of(db, stay)) else [],
    shares: standing.payout().map(payout => share_lines(db, payout.shares)) else [],
  }
}

fn status_of(standing: Standing) -> Status {
  if standing.payout() is some(payout) { return :counts_in(payout.week) }
  if standing is :needs_stay { :needs_stay } else { :needs_cleanings }
}

fn days_of(db: State, stay: Stay) -> List<StayDay> {
  stay.days().map(day => StayDay {
    day,
    cleaners: db.cleanings_on(stay.room, day).map(done => Named(db, done.cleaner)),
  })
}

fn share_lines(db: State, shares: [Share]) -> List<ShareLine> {
  shares.map(share => ShareLine {
    person: Named(db, share.cleaner),
    points: share.points,
    amount: share.amount,
  })
}
