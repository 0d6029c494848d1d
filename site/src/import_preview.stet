// What an import or its undo would do. The lists are in pages, since each may have thousands of
// rows.
import fields
import locale
import time { Date }
import extra/data_table
import ../../share/list_picks { Line }
import ../../share/money { Currency }
import ../../src/import_plan { Reason, Skipped }
import ../../src/import_tips { Division, TipChange }
import ../../src/import_undo { StuckStay, UndoPreview }
import ../../src/imports { Preview }
import ../../src/stays { StayDetails }
import ../../src/undo_plan { Obstacle }
import ./amounts { written }
import ./dates { short_day, week_name }
import ./paged_table { PagedTable }

// This asks of a preview what the server's `Plan.changes_a_stay` asks of its plan.
pub fn changes_a_stay(shown: Preview) -> Bool {
  not (shown.added.is_empty() and shown.replaced.is_empty() and shown.removed.is_empty())
}

// What's likeliest to need a second look comes first.
pub view PreviewDetails(shown: Preview, lines: List<Line>, currency: Currency) {
  <dl class="stats">
    <Count label="New" count={shown.added.size}/>
    <Count label="Replaced" count={shown.replaced.size}/>
    <Count label="Removed" count={shown.removed.size}/>
    <Count label="Unchanged" count={shown.unchanged}/>
    <Count label="Skipped lines" count={shown.skipped.size}/>
  </dl>
  if not changes_a_stay(shown) { <p class="empty">"There's nothing to do."</p> }
  if not shown.tips.is_empty() { <TipChanges tips={shown.tips} currency={currency}/> }
  if not shown.skipped.is_empty() { <SkippedLines skipped={shown.skipped} lines={lines}/> }
  if not shown.removed.is_empty() { <Stays title="Removed stays" stays={shown.removed}/> }
  if not shown.replaced.is_empty() { <Stays title="Replaced stays" stays={shown.replaced}/> }
  if not shown.added.is_empty() { <Stays title="New stays" stays={shown.added}/> }
}

pub fn undoes_a_stay(shown: UndoPreview) -> Bool {
  not shown.going.is_empty() or not shown.returning.is_empty()
}

pub view UndoDetails(shown: UndoPreview, currency: Currency) {
  <dl class="stats">
    <Count label="Would go" count={shown.going.size}/>
    <Count label="Would come back" count={shown.returning.size}/>
    if not shown.stuck.is_empty() { <Count label="Can't be undone" count={shown.stuck.size}/> }
  </dl>
  if not undoes_a_stay(shown) { <p class="empty">"Undoing would change no stay."</p> }
  if not shown.stuck.is_empty() { <StuckStays stuck={shown.stuck}/> }
  if not shown.tips.is_empty() { <TipChanges tips={shown.tips} currency={currency}/> }
  if not shown.going.is_empty() { <Stays title="Stays that would go" stays={shown.going}/> }
  if not shown.returning.is_empty() {
    <Stays title="Stays that would come back" stays={shown.returning}/>
  }
}

view Count(label: Str, count: Int) {
  <div><dt>{label}</dt><dd>{count.with_commas()}</dd></div>
}

view Stays(title: Str, stays: List<StayDetails>) {
  live columns = [
    data_table.column("room", "Room"),
    data_table.column("check_in", "Arrives"),
    data_table.column("check_out", "Checks out"),
  ]
  live table = data_table.table(stays, stay => "{stay.check_in} {stay.room}", @columns)

  <h3>{title}</h3>
  <PagedTable table={@table} label={title}>
    view cell(stay, field) {
      match field {
        "room" => "{stay.room}"
        "check_in" => "{locale.date(stay.check_in)}"
        else => "{locale.date(stay.check_out)}"
      }
    }
  </PagedTable>
}

table reason_text(reason: Reason) -> Str {
  :extra_cells          => "It has more cells than there are headings."
  :unknown_room         => "The hotel has no such room."
  :unreadable_arrival   => "Its arrival can't be read as a date."
  :unreadable_departure => "Its departure can't be read as a date."
  :wrong_length         => "It isn't 1 to 366 nights."
  :clashes              => "It shares a night with another line in that room."
  :replaces_settled     => "It would replace a stay that's settled."
  :removes_settled      => "It would remove a stay that's settled."
}

data SkippedRow { number: Int, room: Text, reason: Text }

SkippedRow is fields.Fields

fn skipped_rows(skipped: [Skipped], lines: [Line]) -> List<SkippedRow> {
  rooms = Map.of(lines, line => (line.number, line.room))
  skipped.map(it => SkippedRow {
    number: it.number,
    room: rooms.get(it.number) else panic("only a line that was sent is skipped"),
    reason: reason_text(it.reason),
  })
}

view SkippedLines(skipped: List<Skipped>, lines: List<Line>) {
  live columns = [
    data_table.column("number", "Line"),
    data_table.column("room", "Room"),
    data_table.column("reason", "Why"),
  ]
  live rows = skipped_rows(skipped, lines)
  live table = data_table.table(@rows, row => "{row.number}", @columns)

  <h3>"Skipped lines"</h3>
  <PagedTable table={@table} label="Skipped lines"/>
}

table obstacle_text(obstacle: Obstacle) -> Str {
  :settled      => "It can't go unless its tip's week is reopened."
  :nights_taken => "It can't come back, since it shares a night with a stay that's kept."
  :room_removed => "It can't come back, since its room has been removed."
}

data StuckRow { room: Text, check_in: Date, check_out: Date, reason: Text }

StuckRow is fields.Fields

view StuckStays(stuck: List<StuckStay>) {
  live columns = [
    data_table.column("room", "Room"),
    data_table.column("check_in", "Stay"),
    data_table.column("reason", "Why"),
  ]
  live rows = stuck.map(it => StuckRow {
    room: it.details.room,
    check_in: it.details.check_in,
    check_out: it.details.check_out,
    reason: obstacle_text(it.obstacle),
  })

  live table = data_table.table(@rows, row => "{row.check_in} {row.check_out} {row.room}", @columns)

  <h3>"What can't be undone"</h3>
  <PagedTable table={@table} label="What can't be undone">
    view cell(row, field) {
      match field {
        "room" => "{row.room}"
        "check_in" => "{locale.date(row.check_in)} to {locale.date(row.check_out)}"
        else => "{row.reason}"
      }
    }
  </PagedTable>
}

data TipRow { position: Int, day: Date }

TipRow is fields.Fields

view TipChanges(tips: List<TipChange>, currency: Currency) {
  live columns = [
    data_table.column("day", "Tip"),
    data_table.column("before", "Before", has_data: false),
    data_table.column("after", "After", has_data: false),
  ]
  live rows = List.filled_by(tips.size, position => TipRow { position, day: tips[position].day })
  live table = data_table.table(@rows, row => "{row.position}", @columns)

  <h3>"Tips that would change"</h3>
  <PagedTable table={@table} label="Tips that would change" contents="tips">
    view cell(row, field) {
      tip = tips[row.position]
      match field {
        "day" => <div class="lines">
          <span>"Room {tip.room} · {short_day(tip.day)}"</span>
          <small>"{written(tip.amount, currency)} found by {tip.finder.name}"</small>
        </div>
        "before" => <Shares division={tip.before} currency={currency}/>
        else => <Shares division={tip.after} currency={currency}/>
      }
    }
  </PagedTable>
}

view Shares(division: Division?, currency: Currency) {
  if division is some(shared) {
    <div class="lines">
      for part in shared.parts key part.person.id {
        <span>"{part.person.name} {written(part.amount, currency)}"</span>
      }
      <small>{week_name(shared.week)}</small>
    </div>
  } else {
    <span class="badge warning">"Waits"</span>
  }
}
