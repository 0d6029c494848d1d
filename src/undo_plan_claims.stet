// What the claims about an undo mean, and what follows from them.
part of undo_plan

spec fn goes(db: State, stay: Stay) -> Bool {
  db.imported_stays.row(stay) is not none and not db.has_settled_tip(stay)
}

spec fn comes_back(db: State, stay: Stay) -> Bool {
  db.dropped_stays.row(stay) is not none
    and not db.has_stay(stay)
    and db.rooms.row(stay.room) is not none
    and (every saved: Stay {
      if db.has_stay(saved) and stay.overlaps(saved) { goes(db, saved) }
    })
}

spec fn has_place(db: State, stay: Stay, going: Set<Stay>) -> Bool {
  db.rooms.row(stay.room) is not none
    and (every saved: Stay {
      if db.has_stay(saved) and stay.overlaps(saved) { going.has(saved) }
    })
}

// ## What follows

// No route removes a room that has a stay, and the store keeps a settled tip's stay.
spec fn has_no_loose_ends(db: State) -> Bool {
  (every stay: Stay {
    if db.has_stay(stay) { db.rooms.row(stay.room) is not none }
  })
    and (every stay: Stay {
      if db.has_settled_tip(stay) {
        any saved: Stay {
          db.has_stay(saved) and saved.room == stay.room and saved.check_out == stay.check_out
        }
      }
    })
}

// After the first two, the `require` lines are what `imports.confirm` claims of an import that
// changes a stay, and what `import_undo.confirm` claims.
pub proof fn undoing_straight_away_restores_everything(
  before: State,
  imported: State,
  undone: State,
  lines: [Line],
) {
  require before.has_stays_apart() and imported.has_stays_apart() and undone.has_stays_apart()
  require has_no_loose_ends(before)
  require Plan(before, lines).leads(before, imported)
  require last_import.is_on_record(imported, Plan(before, lines))
  require imported.differs_only_by_an_import_from(before)
  require Undo(imported).plan.leads(imported, undone)
  require undone.differs_only_by_an_import_from(imported)
  claim every stay: Stay { undone.has_stay(stay) == before.has_stay(stay) }
  claim every tip: Tip {
    identical(standing.of(undone, tip), standing.of(before, tip))
  }
}
