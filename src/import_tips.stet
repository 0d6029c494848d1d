// What an import, or its undo, would do to the tips.
import time { Date }
import unicode
import ../share/calendar { Week }
import ../share/money { Money }
import ./access { Viewer }
import ./account { Named }
import ./import_plan { Plan }
import ./standing { Standing }
import ./state { State }

// These leave out a tip's id, its stay and its points, which can change while no cash does.
pub data Part { person: Named, amount: Money }
pub data Division { week: Week, parts: List<Part> }

// `before` and `after` are none while it waits.
pub data TipChange {
  room: Text,
  day: Date,
  amount: Money,
  finder: Named,
  before: Division?,
  after: Division?,
}

// The plan is tried on a copy, so that the tips are shared by the code that will really share them.
pub fn changes(db: State, viewer: Viewer, plan: Plan) -> List<TipChange> {
  var imported = copy db

  // allow(lost-edit): a preview saves nothing.
  with_tips(db, plan).carry_out(edit imported, "preview")
  viewer.tips(db, db.unsettled_tip_ids())
    .map(found => TipChange {
      room: found.tip.room,
      day: found.tip.day,
      amount: found.tip.amount,
      finder: Named(db, found.finder_id),
      before: division_of(db, found.standing),
      after: division_of(db, standing.of(imported, found.tip)),
    })
    .filter(change => change.before != change.after)
    .sorted_by(change => (change.day, copy change.room, change.amount, copy change.finder.id))
}

// Only a stay that has a tip can make a difference, and most of a list's don't.
fn with_tips(db: State, plan: Plan) -> Plan {
  Plan {
    ..plan,
    added: plan.added.filter(stay => db.has_tip(stay)),
    replaced: plan.replaced.filter(stay => db.has_tip(stay)),
    removed: plan.removed.filter(stay => db.has_tip(stay)),
  }
}

// The shares are put in order of name, since who cleaned last may change while they don't.
fn division_of(db: State, standing: Standing) -> Division? {
  payout = try standing.payout()
  parts =
    payout.shares.map(share => Part { person: Named(db, share.cleaner), amount: share.amount })
  Division {
    week: payout.week,
    parts: parts.sorted_by(part => (unicode.lower(part.person.name), copy part.person.id)),
  }
}
