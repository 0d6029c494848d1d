// What's kept of the last import that changed a stay, so that it can be undone.
import time { Date, TimeOfDay }
import server/store
import ./account
import ./import_plan { Plan }
import ./sharing { Stay }
import ./state { Listed, Signature, State }

// Who made it, and when in the hotel's time zone.
pub data LastImport { by: Text, day: Date, time: TimeOfDay }

// Returns none if there's nothing to undo.
pub fn shown(db: State) -> LastImport? {
  signed = try db.last_import
  local = db.hotel.local_time(signed.at)
  LastImport { by: account.name_of(db, signed.by), day: local.date, time: local.time }
}

// An import that changes no stay leaves the one before it to be undone.
pub fn remember(edit db: State, plan: Plan, signed: Signature) {
  claim if plan.changes_a_stay() {
    db.last_import == signed and is_on_record(db, plan)
  } else {
    identical(db, old db)
  }

  claim db.differs_only_by_an_import_from(old db) and identical(db.stays, (old db).stays)

  if not plan.changes_a_stay() { return }
  db.last_import = signed
  list_only(edit db.imported_stays, plan.added)
  list_only(edit db.dropped_stays, plan.replaced + plan.removed)
}

fn list_only(edit table: store.Table<Stay, Listed>, stays: [Stay]) {
  claim every stay: Stay { (table.row(stay) is not none) == stays.has(stay) }

  table.clear()
  for at, stay in stays {
    invariant every other: Stay { (table.row(other) is not none) == stays[..at].has(other) }

    table.put(stay, Listed {})
  }
}

pub fn forget(edit db: State) {
  db.last_import = none
  db.imported_stays.clear()
  db.dropped_stays.clear()
}

pub spec fn is_on_record(db: State, plan: Plan) -> Bool {
  every stay: Stay {
    (db.imported_stays.row(stay) is not none) == plan.added.has(stay)
      and (db.dropped_stays.row(stay) is not none) == plan.drops(stay)
  }
}
