// The hotel's name, currency and clock.
import calls { Edit }
import time { Date }
import tzdata
import server/backend { Staff, User }
import ../share/calendar { in_words }
import ../share/money { Currency }
import ../share/roles
import ./state { Hotel, HotelName, State }

pub data Details { name: HotelName, currency: Currency, time_zone: Text }

fn Details.new(saved: Hotel) -> Details {
  Details { name: saved.name, currency: saved.currency, time_zone: saved.time_zone }
}

export query details(_: User, db: State) -> Details { Details(db.hotel) }

// Leaves out old names such as EST, some of which ignore summer time.
export query time_zones(_: Staff) -> List<Text> {
  tzdata.names().filter(name => name == "UTC" or (name.has('/') and not name.starts_with("Etc/")))
}

export mutation update(staff: Staff, edit db: State, change: Edit<Details>) -> Details {
  roles.check_at_least(staff.role, :admin)
  changed = change.over(Details(db.hotel))
  if tzdata.load(changed.time_zone) is none {
    fail calls.invalid("Choose a time zone from the list.", field: "time_zone")
  }

  if changed.currency != db.hotel.currency and db.has_money() {
    fail calls.invalid("The currency can't change once tips have been recorded.", field: "currency")
  }

  db.hotel = Hotel { name: changed.name, currency: changed.currency, time_zone: changed.time_zone }
  changed
}

pub fn check_has_come(db: State, now: Moment, day: Date) {
  if day > db.hotel.date_at(now) { fail calls.invalid("{in_words(day)} hasn't come yet.") }
}
