// Finding stays, cleanings, closed weeks, cash and names. Only the claims here look inside a tip.
part of state

// Returns the stays, with their ids, whose guest is in the room on any day from `first` to `last`.
pub fn State.stays_between(self, room: Str, first: Date, last: Date) -> List<(Text, Stay)> {
  var found = List<(Text, Stay)>()
  for row in @stays.all_by(it => it.checkout).under(room).from((room, first)) {
    if row.value().check_in > last { break }
    found.push((row.key(), row.value()))
  }

  found
}

// Returns the stay that a cleaning or a tip on this day belongs to.
pub fn State.stay_on(self, room: Str, day: Date) -> Stay? {
  claim if result is some(stay) { @has_stay(stay) and is_their_day(stay, room, day) }
  claim every id: Text {
    if @stays.row(id) is some(stay) and is_their_day(stay, room, day) {
      result is not none and (if @has_stays_apart() { result == stay })
    }
  }

  @stays.get(try @ids_of_stays_on(room, day).first())
}

// Whoever else arrives that day, a checkout cleaning or a tip found then is the departing guest's.
pub proof fn checkout_is_found_for_the_departing_guest(db: State, id: Text, departing: Stay) {
  require db.has_stays_apart() and db.stays.row(id) == departing
  claim db.stay_on(departing.room, departing.check_out) == departing
}

// This goes day by day, since a proof can't tell which dates are in a range of keys.
pub fn State.cleanings_during(self, stay: Stay) -> List<Cleaning> {
  claim every cleaning in result { @has_cleaning(cleaning) and is_during(stay, cleaning) }
  claim every cleaning: Cleaning {
    if @has_cleaning(cleaning) and is_during(stay, cleaning) { result.has(cleaning) }
  }

  // None is listed twice, so each is worth just what its day is.
  claim every person: Text {
    result.sum(cleaning => worth_to(person, stay, cleaning))
      == stay.days().sum(day => @points_on(day, person, stay))
  }

  var found = List<Cleaning>()
  days = stay.days()
  for at, day in days {
    invariant every cleaning: Cleaning {
      if @has_cleaning(cleaning) and cleaning.room == stay.room and days[..at].has(cleaning.day) {
        found.has(cleaning)
      }
    }

    // Each person's points so far are those of the days that are done.
    invariant every person: Text {
      found.sum(cleaning => worth_to(person, stay, cleaning))
        == days[..at].sum(done => @points_on(done, person, stay))
    }

    prove stay.check_in < day <= stay.check_out
    that_day = @cleanings_on(stay.room, day)
    prove every person: Text {
      that_day.sum(cleaning => worth_to(person, stay, cleaning)) == @points_on(day, person, stay)
    } by {
      counts_once(that_day, Cleaning { room: stay.room, day, cleaner: person }, stay)
    }

    found.append(that_day)
  }

  found
}

proof fn counts_once(cleanings: [Cleaning], own: Cleaning, stay: Stay) {
  require every cleaning in cleanings { cleaning.room == own.room and cleaning.day == own.day }
  require every i in 0..cleanings.size {
    every j in 0..i { cleanings[i].cleaner != cleanings[j].cleaner }
  }

  claim cleanings.sum(cleaning => worth_to(own.cleaner, stay, cleaning))
    == if cleanings.has(own) { worth_to(own.cleaner, stay, own) } else { 0 }

  if cleanings.size > 0 { counts_once(cleanings[..cleanings.size - 1], own, stay) }
}

pub fn State.cleanings_on(self, room: Str, day: Date) -> List<Cleaning> {
  claim every cleaning in result {
    @has_cleaning(cleaning) and cleaning.room == room and cleaning.day == day
  }

  claim every cleaning: Cleaning {
    if @has_cleaning(cleaning) and cleaning.room == room and cleaning.day == day {
      result.has(cleaning)
    }
  }

  claim every i in 0..result.size {
    every j in 0..i { result[i].cleaner != result[j].cleaner }
  }

  keys = @cleanings.all().under((room, day)).keys()
  prove every key in keys {
    key.0 == room and key.1 == day and @cleanings.row(key) is not none
  }

  prove every key: CleaningKey {
    if @cleanings.row(key) is not none and key.0 == room and key.1 == day { keys.has(key) }
  }

  keys.map(key => Cleaning { room: key.0, day: key.1, cleaner: key.2 })
}

// Returns a stay, other than the one with this id, that shares a night with `stay`.
pub fn State.stay_in_the_way(self, id: Str, stay: Stay) -> Stay? {
  claim if result is some(other) { @has_stay(other) and stay.overlaps(other) }
  claim every other_id: Text {
    if result is none and @stays.row(other_id) is some(other) {
      other_id == id or not stay.overlaps(other)
    }
  }

  days = stay.days()
  for at, day in days {
    invariant every other_id: Text {
      if other_id != id and @stays.row(other_id) is some(other) {
        every done in days[..at] { not is_their_day(other, stay.room, done) }
      }
    }

    if @ids_of_stays_on(stay.room, day).first_where(other_id => other_id != id) is some(other_id) {
      return @stays.get(other_id)
    }
  }

  none
}

// Returns the saved stays that share a night with this one.
pub fn State.stays_overlapping(self, stay: Stay) -> Set<Stay> {
  claim every other in result { @has_stay(other) and stay.overlaps(other) }
  claim every other: Stay {
    if @has_stays_apart() and @has_stay(other) and stay.overlaps(other) { result.has(other) }
  }

  Set.of(stay.days().filter_map(day => @stay_on(stay.room, day)))
}

pub fn State.ids_of_stays_on(self, room: Str, day: Date) -> List<Text> {
  claim every id: Text {
    result.has(id) == (@stays.row(id) is some(stay) and is_their_day(stay, room, day))
  }

  @stays.all_with_key(it => it.day, (room, day)).keys()
}

pub fn State.last_closed(self) -> Week? {
  claim if result is some(last) { @closed_weeks.row(last) is not none }
  claim every week: Week {
    if @closed_weeks.row(week) is not none { result is some(last) and week <= last }
  }

  @closed_weeks.all().reversed().limit(1).keys().first()
}

// Closing a week also closes any before it that had no tips.
pub fn State.is_closed(self, week: Week) -> Bool {
  claim result == not @has_closed_none_from(week)

  @last_closed() is some(last) and week <= last
}

// Returns the week in which this stay's tips count, if they aren't settled yet.
pub fn State.week_for(self, stay: Stay) -> Week {
  claim @is_week_for(stay, result)

  // No tip is lost in a week that's closed, short of the end of the calendar.
  claim @has_closed_none_from(result) or result.plus_days(7) is none

  @first_open_from(stay.check_out.monday())
}

pub fn State.first_open_from(self, week: Week) -> Week {
  if @last_closed() is some(last) and week <= last { week_after(last) } else { week }
}

pub fn State.unsettled_tip_ids(self) -> List<Text> {
  claim every id in result { @tip_row(id) is some(tip) and tip.payout is none }
  claim every id: Text {
    if @tip_row(id) is some(tip) and tip.payout is none { result.has(id) }
  }

  claim result.all_distinct(id => id)

  @tips.all_with_key(it => it.unsettled, true).keys()
}

pub fn State.tip_ids_settled_in(self, week: Week) -> List<Text> {
  claim every id: Text { result.has(id) == (@tip_row(id)?.payout?.week == week) }
  claim result.all_distinct(id => id)

  @tips.all_with_key(it => it.week, week).keys()
}

pub fn State.tip_ids_settled_from(self, room: Str, check_out: Date) -> List<Text> {
  @tips.all_with_key(it => it.stay, (room, check_out)).keys()
}

// How many tips this person has removed from weeks that are still open.
pub fn State.tips_removed_by(self, finder_id: Str) -> Int {
  claim result >= 0

  removed_after(@removed_tips, finder_id, @last_closed())
}

fn removed_after(
  removed_tips: store.Table<Text, Private<RemovedTip>, store.InMemory, RemovedTipIndexes>,
  finder_id: Str,
  last: Week?,
) -> Int {
  removed = removed_tips.all_by(it => it.finder).under(finder_id)
  if last is some(week) { removed.after((finder_id, week)).count() } else { removed.count() }
}

pub fn State.has_tip(self, stay: Stay) -> Bool {
  in_room = @tips.all_by(it => it.place).after((stay.room, stay.check_in))
  in_room.through((stay.room, stay.check_out)).count() > 0
}

pub fn State.has_settled_tip(self, stay: Stay) -> Bool {
  @tips.count_by(it => it.stay, (stay.room, stay.check_out)) > 0
}

pub fn State.ledger(self, week: Week, person_id: Str) -> Ledger {
  @ledgers.get((week, person_id)) else Ledger {}
}

// The weeks that are open again after some of their cash changed hands.
pub fn State.reopened_with_cash(self) -> Set<Week> {
  Set.of(@ledgers.all().after(@last_closed()).keys().map(((week, _)) => week))
}

// Whether any amount is saved that's in the hotel's currency.
pub fn State.has_money(self) -> Bool { @tips.size() > 0 or @ledgers.size() > 0 }

// Whether nobody but the person with this id has a name that reads like this one.
pub fn State.is_name_free(self, id: Str, name: Str) -> Bool {
  key = spelling.key_of(name)
  @names.all().to_list().all(((other_id, other)) => other_id == id or spelling.key_of(other) != key)
}

// ## What the claims mean, in terms of the rows themselves

pub spec fn State.has_stay(self, stay: Stay) -> Bool {
  any id: Text { @stays.row(id) == stay }
}

pub spec fn State.has_cleaning(self, cleaning: Cleaning) -> Bool {
  @cleanings.row((cleaning.room, cleaning.day, cleaning.cleaner)) is not none
}

pub spec fn State.has_stays_apart(self) -> Bool {
  every a: Text {
    every b: Text {
      if a != b and @stays.row(a) is some(one) and @stays.row(b) is some(other) {
        not one.overlaps(other)
      }
    }
  }
}

pub spec fn is_their_day(stay: Stay, room: Str, day: Date) -> Bool {
  stay.room == room and stay.check_in < day <= stay.check_out
}

pub spec fn State.points_on(self, day: Date, person: Text, stay: Stay) -> Int {
  if @cleanings.row((stay.room, day, person)) is none { return 0 }
  if day == stay.check_out { 2 } else { 1 }
}

// What this person has received for a week, less what they've handed in.
pub spec fn State.cents_paid(self, week: Week, person: Text) -> Int {
  ledger = @ledgers.row((week, person)) else return 0
  ledger.handovers.sum(handover => handover.amount.units)
}

pub spec fn State.has_handovers_of(self, earlier: State) -> Bool {
  every key: (Week, Text) {
    (@ledgers.row(key) else Ledger {}).handovers
      == (earlier.ledgers.row(key) else Ledger {}).handovers
  }
}

// Only the stays and what's kept of the last import may differ.
pub spec fn State.differs_only_by_an_import_from(self, earlier: State) -> Bool {
  identical(self, State {
    ..earlier,
    stays: @stays,
    last_picks: @last_picks,
    last_import: @last_import,
    imported_stays: @imported_stays,
    dropped_stays: @dropped_stays,
  })
}

// It's the week of the checkout if that's open, and otherwise the first week that is.
pub spec fn State.is_week_for(self, stay: Stay, week: Week) -> Bool {
  own_week = stay.check_out.monday()
  if @has_closed_none_from(own_week) { return week == own_week }
  any last: Week {
    @closed_weeks.row(last) is not none
      and week == (last.plus_days(7) else last)
      and (every other: Week { @closed_weeks.row(other) is none or other <= last })
  }
}

spec fn State.has_closed_none_from(self, week: Week) -> Bool {
  every closed: Week { @closed_weeks.row(closed) is none or closed < week }
}

pub spec fn State.tip_row(self, id: Text) -> Tip? {
  stored = try @tips.row(id)
  stored.read(private_rows.read_as(stored.owner))
}
