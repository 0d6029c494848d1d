// Reading the chart of stays.
import server/scenarios { TestClient }
import ../board
import ../stays { ShownStay, StayDetails }
import ./days { march }
import ./team { Worker }

// Returns the stays that the board shows for the week of this day in March.
pub fn stays_shown(supervisor: TestClient, day: Int = 1) -> List<ShownStay> {
  supervisor.send(Server.board.week_of(march(day))).rooms.flat_map(row => row.stays)
}

// The stays on the chart of the first week.
pub fn charted(supervisor: Worker) -> List<StayDetails> {
  stays_shown(supervisor.client).map(stay => stay.details)
}
