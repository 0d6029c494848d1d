// Writing the front desk's list, importing it and undoing that.
import calls { ExportCall, Seen }
import ../../share/list_picks { LastPicks, Lines, lines_of }
import ../import_plan { Reason }
import ../import_tips { Division, TipChange }
import ../import_undo { UndoPreview }
import ../imports { Preview }
import ./days { march }
import ./team { Worker }

// A line of a list, with days in March.
pub fn line(room: Str, arrival: Int, departure: Int, status: Str = "") -> Text {
  "{room},{march(arrival)},{march(departure)},{status}"
}

pub fn list_of(lines: [Text]) -> Text { "Room,Arrival,Departure,Status\n{lines.join("\n")}" }

// What the page sends for these lines.
pub fn as_sent(lines: [Text]) -> Lines { lines_of(list_of(lines)) }

pub fn faulty_lines() -> List<Text> {
  [
    line("999", 1, 3),
    "101,2027-02-30,2027-03-03",
    line("101", 3, 3),
    line("102", 1, 4),
    line("102", 3, 5),
    line("102", 5, 7),
    line("103", 1, 3),
  ]
}

// ## Importing and undoing

pub fn preview_of(supervisor: Worker, lines: [Text]) -> Preview {
  supervisor.client.send(Server.imports.preview(as_sent(lines))).shown
}

// The call that confirms these lines, with their preview as it is now.
pub fn importing(supervisor: Worker, lines: [Text]) -> ExportCall<()> {
  sent = as_sent(lines)
  seen = Seen.of(supervisor.client.send(Server.imports.preview(sent)).fingerprint)
  Server.imports.confirm(sent, LastPicks { order: :day_first }, seen)
}

pub fn undo_shown(supervisor: Worker) -> UndoPreview? {
  supervisor.client.send(Server.import_undo.preview())?.shown
}

// The call that undoes the last import, with its preview as it is now.
pub fn undoing_import(supervisor: Worker) -> ExportCall<()> {
  proposal = supervisor.client.send(Server.import_undo.preview()) else panic("there's one")
  Server.import_undo.confirm(Seen.of(proposal.fingerprint))
}

// ## Reading a preview

// How many stays are new, replaced, removed and unchanged, and how many lines are skipped.
pub fn preview_sizes(shown: Preview) -> List<Int> {
  [shown.added.size, shown.replaced.size, shown.removed.size, shown.unchanged, shown.skipped.size]
}

pub fn reasons(shown: Preview) -> List<(Int, Reason)> {
  shown.skipped.map(skipped => (skipped.number, skipped.reason))
}

pub fn tips_of(tips: [TipChange]) -> List<Text> {
  tips.map(tip => "{written(tip.before)} => {written(tip.after)}")
}

fn written(division: Division?) -> Text {
  Division { week, parts } = division else return "waits"
  "{parts.map(part => "{part.person.name} {part.amount}").join(", ")} in week {week.day}"
}
