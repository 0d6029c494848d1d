// Previewing the front desk's list of stays, and importing it.
import calls { Seen }
import codec
import json { Json }
import sha256
import server/backend { Staff, Tx }
import ../share/list_picks { LastPicks, Lines }
import ./access { Viewer }
import ./import_plan { Plan, Skipped }
import ./import_tips { TipChange }
import ./last_import
import ./sharing { Stay }
import ./state { Signature, State }
import ./stays { StayDetails }

// It has just what the supervisor is shown, so that no other change can stop their import.
pub data Preview {
  added: List<StayDetails>,
  replaced: List<StayDetails>,
  removed: List<StayDetails>,
  unchanged: Int,
  skipped: List<Skipped>,
  tips: List<TipChange>,
}

Preview is Json

fn Preview.new(db: State, viewer: Viewer, plan: Plan) -> Preview {
  Preview {
    added: plan.added.map(stay => StayDetails(stay)),
    replaced: plan.replaced.map(stay => StayDetails(stay)),
    removed: plan.removed.map(stay => StayDetails(stay)),
    unchanged: plan.unchanged,
    skipped: plan.skipped,
    tips: import_tips.changes(db, viewer, plan),
  }
}

// A preview may be too long for a request, so this is sent back in its place.
pub fn fingerprint_of<T: Json>(shown: T) -> Text { codec.hex(sha256.sha256(json.encode(shown))) }

pub data Proposal { shown: Preview, fingerprint: Text }

export query last_picks(_: Staff, db: State) -> LastPicks { db.last_picks }

export query preview(staff: Staff, db: State, lines: Lines) -> Proposal {
  shown = Preview(db, access.supervisor(staff), Plan(db, lines))
  Proposal { fingerprint: fingerprint_of(shown), shown }
}

// `seen` is the fingerprint of the preview that the supervisor agreed to.
// allow(mass-assignment): the picks only fill in the next import's form.
export mutation confirm(
  staff: Staff,
  edit db: State,
  edit tx: Tx,
  lines: Lines,
  picks: LastPicks,
  seen: Seen<Text>,
) {
  claim if succeeds { seen.value == preview(staff, old db, lines).fingerprint }
  claim if succeeds and (old db).has_stays_apart() { Plan(old db, lines).leads(old db, db) }
  claim if fails { identical(db, old db) }

  // It becomes the one to undo, unless it changes no stay.
  claim if succeeds and Plan(old db, lines).changes_a_stay() {
    db.last_import?.by == tx.user_id and last_import.is_on_record(db, Plan(old db, lines))
  } else {
    identical(db, State { ..old db, stays: db.stays, last_picks: db.last_picks })
  }

  // No tip, cleaning, room, closing or cash changes, and no settled stay goes.
  claim db.differs_only_by_an_import_from(old db)
  claim every stay: Stay {
    if (old db).has_stays_apart() and (old db).has_stay(stay) and (old db).has_settled_tip(stay) {
      db.has_stay(stay)
    }
  }

  plan = Plan(db, lines)
  seen.check_unchanged(
    fingerprint_of(Preview(db, access.supervisor(staff), plan)),
    "Something has changed since that preview, so nothing was imported.",
  )

  plan.carry_out(edit db, tx.new_id())
  last_import.remember(edit db, plan, Signature { by: tx.user_id, at: tx.now })
  db.last_picks = picks
}
