// How one tip is shared among a stay's cleanings. Nothing here knows about accounts or the store.
import time { Date }
import ../share/money { Money, TipAmount }

pub data Stay { room: Text, check_in: Date, check_out: Date } where check_in < check_out

pub Stay is Ordered

// Whether a cleaning or a tip on this day is this guest's. Rooms are cleaned after one guest leaves
// and before the next arrives, so the day of checkout counts and the day of arrival doesn't.
pub fn Stay.covers(self, day: Date) -> Bool { @check_in < day <= @check_out }

pub fn Stay.days(self) -> List<Date> {
  claim every day: Date { result.has(day) == (@check_in < day <= @check_out) }

  // The claims about a person's points add up these days, so they'd count a repeated one twice too.
  claim result.all_distinct(day => day)

  @check_in.through(@check_out).filter(day => @covers(day))
}

pub spec fn Stay.overlaps(self, other: Stay) -> Bool {
  @room == other.room and @check_in < other.check_out and other.check_in < @check_out
}

pub proof fn checkout_belongs_to_the_departing_guest(departing: Stay, other: Stay) {
  require departing.room == other.room and not departing.overlaps(other)
  claim departing.covers(departing.check_out) and not other.covers(departing.check_out)
}

pub proof fn no_day_belongs_to_two_guests(a: Stay, b: Stay, day: Date) {
  require a.room == b.room and not a.overlaps(b)
  claim not (a.covers(day) and b.covers(day))
}

pub data Cleaning { room: Text, day: Date, cleaner: Text }

// What a cleaning counts for in this stay's tips.
pub fn Stay.points_for(self, cleaning: Cleaning) -> Int {
  if cleaning.room != @room or not @covers(cleaning.day) { return 0 }
  if cleaning.day == @check_out { 2 } else { 1 }
}

pub data Share { cleaner: Text, points: Int, amount: Money }

// Returns a share for each person who cleaned the room during the stay, or none if nobody did.
// Any other cleanings are ignored.
pub fn share_out(tip: TipAmount, stay: Stay, cleanings: [Cleaning]) -> List<Share>? {
  claim (result is none) == (every cleaning in cleanings { not is_during(stay, cleaning) })
  claim if result is some(shares) { shares.sum(share => share.amount.units) == tip.units }
  claim every share in result else [] { cleaned_during(share.cleaner, stay, cleanings) }
  claim if result is some(shares) { leave_nobody_out(shares, stay, cleanings) }
  claim if result is some(shares) { pay_nobody_twice(shares) }
  claim if result is some(shares) { count_checkout_double(shares, stay, cleanings) }
  claim if result is some(shares) { are_in_proportion(shares, tip) }

  // Nobody is left owing money because they cleaned a room.
  claim every share in result else [] { share.amount.units >= 0 }

  cleaners = cleaners_of(stay, cleanings)
  points = cleaners.map(cleaner => points_of(cleaner, stay, cleanings))
  amounts = try Money(tip).split_by_weights(points)
  List.filled_by(cleaners.size, i => Share {
    cleaner: cleaners[i],
    points: points[i],
    amount: amounts[i],
  })
}

// Whoever cleaned last comes first, and so wins a tie for a spare cent. Within a day they go by id,
// which is the order that they were invited in.
fn cleaners_of(stay: Stay, cleanings: [Cleaning]) -> List<Text> {
  claim every cleaner in result { cleaned_during(cleaner, stay, cleanings) }
  claim every cleaning in cleanings {
    if is_during(stay, cleaning) { result.has(cleaning.cleaner) }
  }

  claim every i in 0..result.size {
    every j in 0..i { result[i] != result[j] }
  }

  var cleaners = List<Text>()
  for cleaning in cleanings.sorted_by(
    cleaning => (-cleaning.day.day_number(), cleaning.cleaner[..])
  ) {
    if stay.points_for(cleaning) > 0 and not cleaners.has(cleaning.cleaner) {
      cleaners.push(cleaning.cleaner)
    }
  }

  cleaners
}

fn points_of(cleaner: Str, stay: Stay, cleanings: [Cleaning]) -> Int {
  claim result == cleanings.sum(cleaning => worth_to(cleaner, stay, cleaning))
  claim result >= 0 and (result > 0) == cleaned_during(cleaner, stay, cleanings)

  var points = 0
  for cleaning in cleanings {
    if cleaning.cleaner == cleaner { points += stay.points_for(cleaning) }
  }

  points
}

// ## The brief's rules, in words that share nothing with the code above

pub spec fn is_during(stay: Stay, cleaning: Cleaning) -> Bool {
  cleaning.room == stay.room and cleaning.day > stay.check_in and cleaning.day <= stay.check_out
}

spec fn cleaned_during(cleaner: Str, stay: Stay, cleanings: [Cleaning]) -> Bool {
  any cleaning in cleanings { cleaning.cleaner == cleaner and is_during(stay, cleaning) }
}

spec fn leave_nobody_out(shares: [Share], stay: Stay, cleanings: [Cleaning]) -> Bool {
  every cleaning in cleanings {
    if is_during(stay, cleaning) {
      any share in shares { share.cleaner == cleaning.cleaner }
    }
  }
}

pub spec fn pay_nobody_twice(shares: [Share]) -> Bool {
  every i in 0..shares.size {
    every j in 0..i { shares[i].cleaner != shares[j].cleaner }
  }
}

spec fn count_checkout_double(shares: [Share], stay: Stay, cleanings: [Cleaning]) -> Bool {
  every share in shares {
    share.points == cleanings.sum(cleaning => worth_to(share.cleaner, stay, cleaning))
  }
}

pub spec fn worth_to(cleaner: Str, stay: Stay, cleaning: Cleaning) -> Int {
  if cleaning.cleaner != cleaner or not is_during(stay, cleaning) { return 0 }
  if cleaning.day < stay.check_out { 1 } else { 2 }
}

// Each share is less than a cent from `tip * points / whole`.
pub spec fn are_in_proportion(shares: [Share], tip: TipAmount) -> Bool {
  whole = shares.sum(share => share.points)
  every share in shares {
    -whole < share.amount.units * whole - tip.units * share.points < whole
  }
}
