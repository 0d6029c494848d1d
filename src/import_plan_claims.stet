// What the claims about an import mean, and what follows from them.
part of import_plan

// ## What a line does

spec fn is_new(db: State, list: [Reading], stay: Stay) -> Bool {
  list.has(:stay(stay))
    and (every other: Stay {
      if list.has(:stay(other)) and stay.overlaps(other) { other == stay }
    })
    and may_add(db, stay)
}

spec fn may_add(db: State, stay: Stay) -> Bool {
  not db.has_stay(stay)
    and (every saved: Stay {
      if db.has_stay(saved) and stay.overlaps(saved) { not db.has_settled_tip(saved) }
    })
}

spec fn is_removed(db: State, list: [Reading], stay: Stay) -> Bool {
  list.has(:cancellation(stay))
    and not list.has(:stay(stay))
    and db.has_stay(stay)
    and not db.has_settled_tip(stay)
}

spec fn is_in_the_way(db: State, list: [Reading], stay: Stay) -> Bool {
  db.has_stay(stay) and (any other: Stay { is_new(db, list, other) and other.overlaps(stay) })
}

spec fn Plan.follows_the_rules(self, db: State, list: [Reading]) -> Bool {
  every stay: Stay {
    @added.has(stay) == is_new(db, list, stay)
      and @removed.has(stay) == is_removed(db, list, stay)
      and @replaced.has(stay) == (is_in_the_way(db, list, stay) and not is_removed(db, list, stay))
  }
}

// ## What carrying out a plan does

pub spec fn Plan.drops(self, stay: Stay) -> Bool { @replaced.has(stay) or @removed.has(stay) }

// It makes room for each new stay, and drops none that's settled.
pub spec fn Plan.fits(self, db: State) -> Bool {
  @added.all_distinct(stay => stay)
    and (every a in @added {
      every b in @added { a == b or not a.overlaps(b) }
    })
    and (every stay in @added {
      every saved: Stay {
        if db.has_stay(saved) and stay.overlaps(saved) { @drops(saved) }
      }
    })
    and (every stay: Stay {
      if @drops(stay) { not db.has_settled_tip(stay) }
    })
}

pub spec fn Plan.leads(self, before: State, after: State) -> Bool {
  every stay: Stay {
    after.has_stay(stay) == (@added.has(stay) or (before.has_stay(stay) and not @drops(stay)))
  }
}

spec fn have_room(db: State, stays: [Stay]) -> Bool {
  every at in 0..stays.size {
    (every earlier in 0..at { not stays[earlier].overlaps(stays[at]) })
      and (every saved: Stay {
        if db.has_stay(saved) { not saved.overlaps(stays[at]) }
      })
  }
}

// ## What follows

// Nor does it matter how often a line is repeated, or what its number is.
pub proof fn order_makes_no_difference(db: State, lines: [Line], reordered: [Line]) {
  require db.has_stays_apart()
  require every line in lines {
    any other in reordered { Line { ..other, number: line.number } == line }
  }

  require every line in reordered {
    any other in lines { Line { ..other, number: line.number } == line }
  }

  claim every stay: Stay {
    Plan(db, lines).added.has(stay) == Plan(db, reordered).added.has(stay)
      and Plan(db, lines).replaced.has(stay) == Plan(db, reordered).replaced.has(stay)
      and Plan(db, lines).removed.has(stay) == Plan(db, reordered).removed.has(stay)
  }

  rooms = db.rooms.all().keys()
  has_every_reading(rooms, lines, reordered)
  has_every_reading(rooms, reordered, lines)
}

proof fn has_every_reading(rooms: [Text], lines: [Line], others: [Line]) {
  require every line in lines {
    any other in others { Line { ..other, number: line.number } == line }
  }

  claim every reading in read_all(rooms, lines) { read_all(rooms, others).has(reading) }
}

pub proof fn second_import_changes_nothing(before: State, after: State, lines: [Line]) {
  require before.has_stays_apart() and after.has_stays_apart()
  require Plan(before, lines).leads(before, after)
  require after.differs_only_by_an_import_from(before)
  claim every stay: Stay {
    not Plan(after, lines).added.has(stay) and not Plan(after, lines).drops(stay)
  }
}
