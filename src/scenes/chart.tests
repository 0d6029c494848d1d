// Reading the chart of stays.
import server/scenarios { TestClient }
import ../board
import ../stays { ShownStay, StayDetails }
import ./days { march }
import ./team { Worker }

// Returns the stays that the board shows for the week of this day in March.
pub fn stays_shown(supervisor: TestClient, day: Int = 1) -> List<ShownStay> {
  supervisor.send(Server.board.week_of(march(day))).rooms.flat_map(row => row.stays)
}

// The stays on the chart of the first week.
pub fn charted(supervisor: Worker) -> List<StayDetails> {
  stays_shown(supervisor.client).map(stay => stay.details)
}

// Finds the stay with this room and these dates, for a call that needs its id.
pub fn on_chart(supervisor: TestClient, details: StayDetails) -> ShownStay {
  rooms = supervisor.send(Server.board.week_of(details.check_out)).rooms
  shown = rooms.flat_map(row => row.stays)
  copy (shown.first_where(stay => stay.details == details) else panic("it's on the chart"))
}
