// Where a tip stands: whether it can be shared yet, among whom, and in which week.
import ../share/calendar { Week }
import ./sharing { Share, Stay }
import ./state { State, Tip }

pub data Payout { week: Week, stay: Stay, shares: List<Share> }

pub type Standing = needs_stay | needs_cleanings(Stay) | due(Payout)

pub fn of(db: State, tip: Tip) -> Standing {
  stay = db.stay_on(tip.room, tip.day) else return :needs_stay
  cleanings = db.cleanings_between(stay.room, stay.check_in, stay.check_out)
  shares = sharing.share_out(tip.amount, stay, cleanings) else return :needs_cleanings(stay)
  :due(Payout { week: stay.check_out.monday(), stay, shares })
}

pub fn Standing.payout(self) -> Payout? {
  match self {
    :needs_stay | :needs_cleanings(_) => none
    :due(payout) => payout
  }
}

pub fn Standing.stay(self) -> Stay? {
  if self is :needs_cleanings(stay) { stay } else { @payout()?.stay }
}

pub fn Standing.gives_share_to(self, person_id: Str) -> Bool {
  @payout() is some(payout) and payout.shares.any(share => share.cleaner == person_id)
}
