// What undoing the last import would do to the stays as they are now.
import ./import_plan { Plan, clashing, in_order }
import ./sharing { Stay }
import ./state { State }

// Why an imported stay can't go, or a dropped one can't come back.
pub type Obstacle = settled | nights_taken | room_removed

pub data Stuck { stay: Stay, obstacle: Obstacle }

// The plan adds the stays that come back, and removes those that go.
pub data Undo { plan: Plan, stuck: List<Stuck> }

pub fn Undo.new(db: State) -> Undo {
  imported = in_order(Set.of(db.imported_stays.all().keys()))
  going = imported.filter(stay => not db.has_settled_tip(stay))
  var stuck =
    imported.filter(stay => db.has_settled_tip(stay)).map(stay => Stuck { stay, obstacle: :settled })

  dropped = Set.of(db.dropped_stays.all().keys())
  if not clashing(dropped).is_empty() { panic("these stays were once saved side by side") }

  // One that has been entered again by hand needs no bringing back.
  missing = in_order(dropped).filter(stay => db.stay_on(stay.room, stay.check_out) != stay)
  leaving = Set.of(going)
  var returning = List<Stay>()
  for stay in missing {
    match obstacle_to_return(db, stay, leaving) {
      some(obstacle) => stuck.push(Stuck { stay, obstacle })
      none => returning.push(stay)
    }
  }

  plan = Plan { added: returning, replaced: [], removed: going, unchanged: 0, skipped: [] }
  Undo { plan, stuck }
}

fn obstacle_to_return(db: State, stay: Stay, going: Set<Stay>) -> Obstacle? {
  if not db.rooms.has(stay.room) { return :room_removed }
  if db.stays_overlapping(stay).any(other => not going.has(other)) { return :nights_taken }
  none
}
