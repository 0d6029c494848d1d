// Where a tip stands: whether it can be shared yet, among whom, and in which week.
import ../share/calendar { Week, week_after }
import ./sharing { Stay }
import ./state { Payout, State, Tip }

pub type Standing = needs_stay | needs_cleanings(Stay) | due(Payout) | settled(Payout)

pub fn of(db: State, tip: Tip) -> Standing {
  if tip.payout is some(payout) { return :settled(payout) }

  stay = db.stay_on(tip.room, tip.day) else return :needs_stay
  cleanings = db.cleanings_between(stay.room, stay.check_in, stay.check_out)
  shares = sharing.share_out(tip.amount, stay, cleanings) else return :needs_cleanings(stay)
  :due(Payout { week: week_for(db, stay), stay, shares })
}

fn week_for(db: State, stay: Stay) -> Week {
  own_week = stay.check_out.monday()
  if db.last_closed() is some(last) and own_week <= last { week_after(last) } else { own_week }
}

pub fn Standing.payout(self) -> Payout? {
  match self {
    :needs_stay | :needs_cleanings(_) => none
    :due(payout) | :settled(payout) => payout
  }
}

pub fn Standing.stay(self) -> Stay? {
  if self is :needs_cleanings(stay) { stay } else { @payout()?.stay }
}

pub fn Standing.gives_share_to(self, person_id: Str) -> Bool {
  @payout() is some(payout) and payout.shares.any(share => share.cleaner == person_id)
}
