// What's kept of the last import that changed a stay, so that it can be undone.
import time { Date, TimeOfDay }
import ./account
import ./import_plan { Plan }
import ./state { Listed, Signature, State }

// Who made it, and when in the hotel's time zone.
pub data LastImport { by: Text, day: Date, time: TimeOfDay }

// Returns none if there's nothing to undo.
pub fn shown(db: State) -> LastImport? {
  signed = try db.last_import
  local = db.hotel.local_time(signed.at)
  LastImport { by: account.name_of(db, signed.by), day: local.date, time: local.time }
}

// An import that changes no stay leaves the one before it to be undone.
pub fn remember(edit db: State, plan: Plan, signed: Signature) {
  dropped = plan.replaced + plan.removed
  if plan.added.is_empty() and dropped.is_empty() { return }

  forget(edit db)
  db.last_import = signed
  for stay in plan.added { db.imported_stays.put(stay, Listed {}) }
  for stay in dropped { db.dropped_stays.put(stay, Listed {}) }
}

pub fn forget(edit db: State) {
  db.last_import = none
  db.imported_stays.clear()
  db.dropped_stays.clear()
}
