// What undoing the last import would do to the stays as they are now.
part undo_plan_claims

import ../share/list_picks { Line }
import ./import_plan { Plan, clashing, in_order }
import ./last_import
import ./sharing { Stay }
import ./standing
import ./state { State, Tip }

// Why an imported stay can't go, or a dropped one can't come back.
pub type Obstacle = settled | nights_taken | room_removed

pub data Stuck { stay: Stay, obstacle: Obstacle }

// The plan adds the stays that come back, and removes those that go.
pub data Undo { plan: Plan, stuck: List<Stuck> }

pub fn Undo.new(db: State) -> Undo {
  claim result.plan.replaced.is_empty()
  claim every stay: Stay { result.plan.removed.has(stay) == goes(db, stay) }
  claim every stay: Stay {
    if db.has_stays_apart() { result.plan.added.has(stay) == comes_back(db, stay) }
  }

  claim if db.has_stays_apart() { result.plan.fits(db) }

  (imported, missing) = (in_order(Set.of(db.imported_stays.all().keys())), missing_stays(db))
  going = imported.filter(stay => not db.has_settled_tip(stay))
  leaving = Set.of(going)
  returning = missing.filter(stay => obstacle_to_return(db, stay, leaving) is none)
  prove every stay: Stay {
    if db.has_stays_apart() {
      returning.has(stay) == (missing.has(stay) and has_place(db, stay, leaving))
    }
  }

  prove every stay: Stay { leaving.has(stay) == goes(db, stay) }

  kept = imported.filter(stay => not leaving.has(stay))
  kept_away = missing.filter_map(stay => {
    some(Stuck { stay, obstacle: try obstacle_to_return(db, stay, leaving) })
  })

  Undo {
    plan: Plan { added: returning, replaced: [], removed: going, unchanged: 0, skipped: [] },
    stuck: kept.map(stay => Stuck { stay, obstacle: :settled }) + kept_away,
  }
}

// The stays that the import dropped, less any that have been entered again by hand.
fn missing_stays(db: State) -> List<Stay> {
  claim every stay: Stay {
    if db.has_stays_apart() {
      result.has(stay) == (db.dropped_stays.row(stay) is not none and not db.has_stay(stay))
    }
  }

  claim result.all_distinct(stay => stay)
  claim every a in result {
    every b in result { a == b or not a.overlaps(b) }
  }

  dropped = Set.of(db.dropped_stays.all().keys())
  if not clashing(dropped).is_empty() { panic("these stays were once saved side by side") }
  in_order(dropped).filter(stay => db.stay_on(stay.room, stay.check_out) != stay)
}

fn obstacle_to_return(db: State, stay: Stay, going: Set<Stay>) -> Obstacle? {
  claim if db.has_stays_apart() { (result is none) == has_place(db, stay, going) }

  if not db.rooms.has(stay.room) { return :room_removed }
  if db.stays_overlapping(stay).any(other => not going.has(other)) { return :nights_taken }
  none
}
