// Finding stays, cleanings and closed weeks. Nothing here looks inside a tip.
part of state

// Returns the stays, with their ids, whose guest is in the room on any day from `first` to `last`.
pub fn State.stays_between(self, room: Str, first: Date, last: Date) -> List<(Text, Stay)> {
  var found = List<(Text, Stay)>()
  for row in @stays.all_by(it => it.checkout).under(room).from((room, first)) {
    if row.value().check_in > last { break }
    found.push((row.key(), row.value()))
  }

  found
}

// Returns the stay that a cleaning or a tip on this day belongs to.
pub fn State.stay_on(self, room: Str, day: Date) -> Stay? {
  @stays_between(room, day, day).first_where(((_, stay)) => stay.covers(day))?.1
}

pub fn State.cleanings_between(self, room: Str, first: Date, last: Date) -> List<Cleaning> {
  var found = List<Cleaning>()
  for row in @cleanings.all().under(room).from((room, first)) {
    (_, day, cleaner) = row.key()
    if day > last { break }
    found.push(Cleaning { room, day, cleaner })
  }

  found
}

// Returns a stay, other than the one with this id, that shares a night with `stay`.
pub fn State.stay_in_the_way(self, id: Str, stay: Stay) -> Stay? {
  nearby = @stays_between(stay.room, stay.check_in, stay.check_out)
  nearby.first_where(((other_id, other)) => other_id != id and other.overlaps(stay))?.1
}

pub fn State.last_closed(self) -> Week? { @closed_weeks.all().reversed().limit(1).keys().first() }

// Closing a week also closes any before it that had no tips.
pub fn State.is_closed(self, week: Week) -> Bool { @last_closed() is some(last) and week <= last }

pub fn State.has_tip(self, stay: Stay) -> Bool {
  in_room = @tips.all_by(it => it.place).after((stay.room, stay.check_in))
  in_room.through((stay.room, stay.check_out)).count() > 0
}

pub fn State.has_settled_tip(self, stay: Stay) -> Bool {
  @tips.count_by(it => it.stay, (stay.room, stay.check_out)) > 0
}
