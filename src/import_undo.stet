// Previewing the undo of the last import, and undoing it.
import calls { Seen }
import json { Json }
import server/backend { Staff, Tx }
import ./access { Viewer }
import ./import_tips { TipChange }
import ./imports { fingerprint_of }
import ./last_import { LastImport }
import ./sharing { Stay }
import ./state { State }
import ./stays { StayDetails }
import ./undo_plan { Obstacle, Undo }

pub data StuckStay { details: StayDetails, obstacle: Obstacle }

// It has just what the supervisor is shown, so that no other change can stop their undo.
pub data UndoPreview {
  made: LastImport,
  going: List<StayDetails>,
  returning: List<StayDetails>,
  stuck: List<StuckStay>,
  tips: List<TipChange>,
}

UndoPreview is Json

pub data UndoProposal { shown: UndoPreview, fingerprint: Text }

fn proposal_for(db: State, viewer: Viewer, undo: Undo) -> UndoProposal? {
  claim if succeeds { (result is none) == (db.last_import is none) }
  claim every stay: Stay {
    if succeeds and result is some(proposal) {
      proposal.shown.going.has(StayDetails(stay)) == undo.plan.removed.has(stay)
        and proposal.shown.returning.has(StayDetails(stay)) == undo.plan.added.has(stay)
    }
  }

  shown = UndoPreview {
    made: try last_import.shown(db),
    going: undo.plan.removed.map(stay => StayDetails(stay)),
    returning: undo.plan.added.map(stay => StayDetails(stay)),
    stuck: undo.stuck.map(it => StuckStay { details: StayDetails(it.stay), obstacle: it.obstacle }),
    tips: import_tips.changes(db, viewer, undo.plan),
  }

  UndoProposal { fingerprint: fingerprint_of(shown), shown }
}

// Returns none if there's nothing to undo.
export query preview(staff: Staff, db: State) -> UndoProposal? {
  proposal_for(db, access.supervisor(staff), Undo(db))
}

// `seen` is the fingerprint of the preview that the supervisor agreed to.
export mutation confirm(staff: Staff, edit db: State, edit tx: Tx, seen: Seen<Text>) {
  claim if succeeds {
    preview(staff, old db) is some(fresh)
      and seen.value == fresh.fingerprint
      and (if (old db).has_stays_apart() { fresh.shown.leads(old db, db) })
  }

  claim if succeeds and (old db).has_stays_apart() { Undo(old db).plan.leads(old db, db) }
  claim if (old db).last_import is none { fails }
  claim if succeeds { db.last_import is none } else { identical(db, old db) }

  // No tip, cleaning, room, closing, cash or pick changes, and no settled stay goes.
  claim db.differs_only_by_an_import_from(old db) and db.last_picks == (old db).last_picks
  claim every stay: Stay {
    if (old db).has_stays_apart() and (old db).has_stay(stay) and (old db).has_settled_tip(stay) {
      db.has_stay(stay)
    }
  }

  undo = Undo(db)
  proposal = proposal_for(db, access.supervisor(staff), undo)
    else fail calls.not_found("There's no import to undo.")
  seen.check_unchanged(
    proposal.fingerprint,
    "Something has changed since that preview, so nothing was undone.",
  )

  undo.plan.carry_out(edit db, tx.new_id())
  last_import.forget(edit db)
}

spec fn UndoPreview.leads(self, before: State, after: State) -> Bool {
  every stay: Stay {
    after.has_stay(stay)
      == (@returning.has(StayDetails(stay))
        or (before.has_stay(stay) and not @going.has(StayDetails(stay))))
  }
}
