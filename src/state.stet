// What the server saves. Rows are held in memory, and each change is synced to a log on disk before
// the reply is sent. rules.stet has the rules that every change has to follow.
part lookups
part rules
part rules/cash
part rules/entries
part rules/names
part rules/notes
part rules/on_record
part rules/permissions
part rules/settling

import time { Date }
import tzdata
import zone { LocalTime }
import server/members
import server/private_rows { Private }
import server/saved_state
import server/store
import ../share/calendar { Week, week_after }
import ../share/list_picks { LastPicks }
import ../share/money { Currency, Money, TipAmount }
import ../share/roles { Role }
import ./sharing { Cleaning, Share, Stay, is_during, worth_to }
import ./spelling

// A form shows the message that follows each `where`.
pub type UserName = Text
  where not it.is_blank() and it.char_count() <= 100, "Enter a name of up to 100 characters."

pub type HotelName = Text
  where not it.is_blank() and it.char_count() <= 60, "Enter a name of up to 60 characters."

pub data Hotel { name: HotelName = "Our hotel", currency: Currency = :eur, time_zone: Text = "UTC" }

// What the hotel's calendar and clock show at this moment.
pub fn Hotel.local_time(self, moment: Moment) -> LocalTime {
  (tzdata.load(@time_zone) else panic("only a known zone is saved")).to_local(moment)
}

pub fn Hotel.date_at(self, moment: Moment) -> Date { @local_time(moment).date }

// These bound what one cleaner can make the server keep, and work through for every reply. They're
// far beyond anyone's real work, and don't apply to a supervisor.
pub const max_unsettled_tips = 1_000
pub const max_days_back = 730

// Someone's latest invitation. It *lapses* if its sender loses the right to send it before it's
// used.
pub data SentInvitation { sender: Text, has_lapsed: Bool = false }

pub data Room {}

// Both are by room. `day` has each day on which a cleaning or a tip is that guest's.
pub data StayIndexes { checkout: store.Index<(Text, Date)>, day: store.Index<(Text, Date)> }

pub StayIndexes is store.Indexes<Text, Stay> {
  fn add_keys(edit self, _id: Text, stay: Stay) {
    claim every key: (Text, Date) {
      @day.has(key) == ((old @day).has(key) or is_their_day(stay, key.0, key.1))
    }

    @checkout.add((stay.room, stay.check_out))
    days = stay.days()
    for at, day in days {
      invariant every key: (Text, Date) {
        @day.has(key) == ((old @day).has(key) or (key.0 == stay.room and days[..at].has(key.1)))
      }

      @day.add((stay.room, day))
    }
  }
}

// The row of a table that only lists its keys.
pub data Listed {}

// A cleaning's room, day and cleaner.
pub type CleaningKey = (Text, Date, Text)

// A tick or a take-back is *late* if people make it for themselves after its day is over.
pub data Tick { is_late: Bool = false }

pub data CleaningIndexes { cleaner: store.Index<(Text, Date)> }

pub CleaningIndexes is store.Indexes<CleaningKey, Tick> {
  fn add_keys(edit self, key: CleaningKey, _tick: Tick) { @cleaner.add((key.2, key.1)) }
}

// take_backs.stet explains the two kinds of take-back. Only their keys matter, but dropping
// `unused` would stop an earlier release from starting on this one's data.
pub data TippedTakeBack { unused: Bool = false }

pub TippedTakeBack is store.Row { unused as "is_late" }

pub data LateTakeBack {}
pub data LateTakeBackIndexes { week: store.Index<(Week, Text)> }  // by the tick's week and cleaner

pub LateTakeBackIndexes is store.Indexes<CleaningKey, LateTakeBack> {
  fn add_keys(edit self, key: CleaningKey, _row: LateTakeBack) {
    @week.add((key.1.monday(), key.2))
  }
}

// How a tip is shared, and the week that it counts in.
pub data Payout { week: Week, stay: Stay, shares: List<Share> }

// It's saved as a private row, whose owner is whoever found it. It gets its `payout` when its week
// is closed, and is then *settled*.
pub data Tip { room: Text, day: Date, amount: TipAmount, payout: Payout? = none }
  where adds_up(payout, amount)

fn adds_up(payout: Payout?, amount: TipAmount) -> Bool {
  shares = payout?.shares else return true
  shares.all(share => share.amount >= 0.00) and shares.sum(share => share.amount) == amount
}

pub data TipIndexes {
  finder: store.Index<(Text, Date)>,
  place: store.Index<(Text, Date)>,  // by room and day
  week: store.Index<Week>,           // if it's settled
  stay: store.Index<(Text, Date)>,   // by room and checkout, if it's settled
  unsettled: store.Index<Bool>,      // all under true
  holder: store.Index<Text>,         // by finder, if it's unsettled
}

pub TipIndexes is store.Indexes<Text, Private<Tip>> {
  fn add_keys(edit self, _id: Text, stored: Private<Tip>) {
    tip = stored.read_for_index(@place)
    @finder.add((stored.owner, tip.day))
    @place.add((tip.room, tip.day))
    if tip.payout is some(payout) {
      @week.add(payout.week)
      @stay.add((payout.stay.room, payout.stay.check_out))
    } else {
      @unsettled.add(true)
      @holder.add(stored.owner)
    }
  }
}

// A tip that its finder removed, with the week whose sheet lists it. They own the row. It has its
// own currency, since the hotel's can change once no tip is left.
pub data RemovedTip { room: Text, day: Date, amount: TipAmount, currency: Currency, week: Week }

pub data RemovedTipIndexes { week: store.Index<Week>, finder: store.Index<(Text, Week)> }

pub RemovedTipIndexes is store.Indexes<Text, Private<RemovedTip>> {
  fn add_keys(edit self, _id: Text, stored: Private<RemovedTip>) {
    week = stored.read_for_index(@week).week
    @week.add(week)
    @finder.add((stored.owner, week))
  }
}

pub data Signature { by: Text, at: Moment }

// Cash that someone received, or handed in if it's below zero.
pub data Handover { amount: Money, signed: Signature }

// One person's cash for one week. `due` is what the closing gave them to receive, or to hand in if
// it's below zero. Reopening the week sets it to zero, and keeps the handovers, oldest first.
// `revision` is new at each tick-off or undo, so that one which was changed back can be noticed.
pub data Ledger { due: Money = 0.00, handovers: List<Handover> = [], revision: Text = "" }

pub fn Ledger.paid(self) -> Money { @handovers.sum(handover => handover.amount) }
pub fn Ledger.left(self) -> Money { @due - @paid() }

pub Ledger is store.Row {
  version = 2

  fn upgrade(take old: LedgerV1) -> Ledger {
    signed = old.done else return Ledger { due: old.due }
    Ledger { due: old.due, handovers: [Handover { amount: old.due, signed }] }
  }
}

// Earlier releases only saved who had ticked off all that was due.
data LedgerV1 { due: Money, done: Signature? = none }

pub LedgerV1 is store.Row

// Both are by person.
pub data LedgerIndexes { person: store.Index<Text>, outstanding: store.Index<Text> }

pub LedgerIndexes is store.Indexes<(Week, Text), Ledger> {
  fn add_keys(edit self, key: (Week, Text), ledger: Ledger) {
    @person.add(key.1)
    if ledger.left() != 0.00 { @outstanding.add(key.1) }
  }
}

pub type Change =
  | cleaning_added
  | cleaning_removed
  | tip_added(Money)
  | tip_removed(Money)
  | handover_undone(Money)

// A change that a supervisor made to someone's records. That person owns the row. One that's about
// a handover has no room, and its day is the Monday of that week.
pub data Correction { room: Text?, day: Date, change: Change, signed: Signature }

pub type State {
  pub hotel: Hotel = Hotel {},
  pub last_picks: LastPicks = LastPicks {},  // of the last import's columns

  // By user id. Show these to others, and not email addresses.
  pub names: store.Table<Text, UserName> = store.Table(),

  // By user id. Earlier releases didn't save these, so their invitations never lapse.
  pub invitations: store.Table<Text, SentInvitation> = store.Table(),
  pub rooms: store.Table<Text, Room> = store.Table(),                               // by name
  pub stays: store.Table<Text, Stay, store.InMemory, StayIndexes> = store.Table(),  // by id
  pub cleanings: store.Table<CleaningKey, Tick, store.InMemory, CleaningIndexes> = store.Table(),

  // Ticks that were ever taken back from a stay that had a tip, whether or not that was late.
  pub tipped_take_backs: store.Table<CleaningKey, TippedTakeBack> = store.Table(),

  // Ticks that were taken back late and haven't been put back, whether or not there was a tip.
  pub late_take_backs: store.Table<CleaningKey, LateTakeBack, store.InMemory, LateTakeBackIndexes> =
    store.Table(),
  pub tips: store.Table<Text, Private<Tip>, store.InMemory, TipIndexes> = store.Table(),  // by id

  // By the id that the tip had.
  pub removed_tips: store.Table<Text, Private<RemovedTip>, store.InMemory, RemovedTipIndexes> =
    store.Table(),
  pub closed_weeks: store.Table<Week, Signature> = store.Table(),
  pub ledgers: store.Table<(Week, Text), Ledger, store.InMemory, LedgerIndexes> = store.Table(),
  pub corrections: store.Table<(Text, Text), Private<Correction>> = store.Table(),  // by person

  // The last import that changed a stay, until it's undone. It added the `imported_stays`, which
  // nobody has changed or removed since, and it replaced or removed the `dropped_stays`.
  pub last_import: Signature? = none,
  pub imported_stays: store.Table<Stay, Listed> = store.Table(),
  pub dropped_stays: store.Table<Stay, Listed> = store.Table(),
}

pub State is store.Tables {
  ledgers as "handovers"
  tipped_take_backs as "taken_back"
}

pub const database = saved_state.Database<State>.new()

// Users sign in with an email address that they've shown is theirs. Their session is in a cookie.
pub const store_options: saved_state.Options = saved_state.Options {
  members: members.Options {
    token_transport: :cookie,
    names: :confirmed_emails,
    // So that an admin who leaves can be removed by another.
    top_role: Role.admin.rank(),
  },
}
