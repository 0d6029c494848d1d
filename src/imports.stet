// Previewing the front desk's list of stays.
import server/backend { Staff }
import ../share/list_picks { Lines }
import ./import_plan { Plan, Skipped }
import ./state { State }
import ./stays { StayDetails }

pub data Preview {
  added: List<StayDetails>,
  replaced: List<StayDetails>,
  removed: List<StayDetails>,
  unchanged: Int,
  skipped: List<Skipped>,
}

fn Preview.new(plan: Plan) -> Preview {
  Preview {
    added: plan.added.map(stay => StayDetails(stay)),
    replaced: plan.replaced.map(stay => StayDetails(stay)),
    removed: plan.removed.map(stay => StayDetails(stay)),
    unchanged: plan.unchanged,
    skipped: plan.skipped,
  }
}

export query preview(_: Staff, db: State, lines: Lines) -> Preview { Preview(Plan(db, lines)) }
