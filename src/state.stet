// What the server saves, and the rules that it follows. Rows are held in memory, and each change is
// synced to a log on disk before the reply is sent.
import time { Date }
import tzdata
import server/members
import server/saved_state
import server/store
import ../share/money { Currency }
import ./roles { Role }
import ./sharing { Stay }

// A form shows the message that follows each `where`.
pub type UserName = Text
  where not it.is_blank() and it.char_count() <= 100, "Enter a name of up to 100 characters."

pub type HotelName = Text
  where not it.is_blank() and it.char_count() <= 60, "Enter a name of up to 60 characters."

pub data Hotel { name: HotelName = "Our hotel", currency: Currency = :eur, time_zone: Text = "UTC" }

// The date that the hotel's calendar shows at this moment.
pub fn Hotel.date_at(self, moment: Moment) -> Date {
  (tzdata.load(@time_zone) else panic("only a known zone is saved")).to_local(moment).date
}

pub data Room {}

pub data StayIndexes { checkout: store.Index<(Text, Date)> }  // by room

pub StayIndexes is store.Indexes<Text, Stay> {
  fn add_keys(edit self, _id: Text, stay: Stay) { @checkout.add((stay.room, stay.check_out)) }
}

pub type State {
  pub hotel: Hotel = Hotel {},

  // By user id. Show these to others, and not email addresses.
  pub names: store.Table<Text, UserName> = store.Table(),
  pub rooms: store.Table<Text, Room> = store.Table(),                               // by name
  pub stays: store.Table<Text, Stay, store.InMemory, StayIndexes> = store.Table(),  // by id
}

pub State is store.Tables

// Returns the stays, with their ids, whose guest is in the room on any day from `first` to `last`.
pub fn State.stays_between(self, room: Str, first: Date, last: Date) -> List<(Text, Stay)> {
  var found = List<(Text, Stay)>()
  for row in @stays.all_by(it => it.checkout).under(room).from((room, first)) {
    if row.value().check_in > last { break }
    found.push((row.key(), row.value()))
  }

  found
}

// Returns a stay, other than the one with this id, that shares a night with `stay`.
pub fn State.stay_in_the_way(self, id: Str, stay: Stay) -> Stay? {
  nearby = @stays_between(stay.room, stay.check_in, stay.check_out)
  nearby.first_where(((other_id, other)) => other_id != id and other.overlaps(stay))?.1
}

pub const database = saved_state.Database<State>.new()

// Users sign in with an email address that they've shown is theirs. Their session is in a cookie.
pub const store_options: saved_state.Options = saved_state.Options {
  members: members.Options {
    token_transport: :cookie,
    names: :confirmed_emails,
    // So that an admin who leaves can be removed by another. Any admin can then demote or disable
    // the rest, so say that in your README.
    top_role: Role.admin.rank(),
  },
}

pub State is saved_state.Stored {
  keeps_members = true
  keeps_jobs = true
  staff_role = Role.supervisor.rank()  // The lowest rank for an export that takes `Staff`.

  // This runs after every change, whichever mutation, job or sign-up made it. If a rule is broken,
  // nothing is saved.
  fn rules(before: State, after: State, edit tx: saved_state.Tx) {
    State { hotel, names, rooms, stays } = after
    is_supervisor = tx.role >= Role.supervisor.rank()

    only_own_name = names.all_changes(before.names, (member_id, _, _) => member_id == tx.user_id)
    tx.guard_rule("only a supervisor can set someone else's name", only_own_name or is_supervisor)

    may_set_up = hotel == before.hotel or tx.role >= Role.admin.rank()
    tx.guard_rule("only an admin changes the hotel's details", may_set_up)

    same_rooms = rooms.all_changes(before.rooms, (_, _, _) => false)
    tx.guard_rule("only a supervisor keeps the rooms", same_rooms or is_supervisor)

    same_stays = stays.all_changes(before.stays, (_, _, _) => false)
    tx.guard_rule("only a supervisor keeps the stays", same_stays or is_supervisor)
  }

  // These are also tested on all the rows that a new release starts with.
  fn invariants(before: State, after: State, edit checks: saved_state.Checks) {
    are_apart = after.stays.all_changes(before.stays, (id, _, changed) => {
      stay = changed else return true
      after.stay_in_the_way(id, stay) is none
    })

    checks.guard_rule("no two stays in a room share a night", are_apart)
  }
}
