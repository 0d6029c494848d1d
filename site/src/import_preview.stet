// What an import would do. The lists are in pages, since each may have thousands of rows.
import fields
import locale
import time { Date }
import extra/data_table
import ../../share/list_picks { Line }
import ../../share/money { Currency }
import ../../src/import_plan { Reason, Skipped }
import ../../src/import_tips { Division, TipChange }
import ../../src/imports { Preview }
import ../../src/stays { StayDetails }
import ./amounts { written }
import ./dates { short_day, week_name }

pub fn changes_a_stay(shown: Preview) -> Bool {
  not shown.added.is_empty() or not shown.removed.is_empty()
}

// What's likeliest to need a second look comes first.
pub view PreviewDetails(shown: Preview, lines: List<Line>, currency: Currency) {
  <dl class="stats">
    <Count label="New" count={shown.added.size}/>
    <Count label="Replaced" count={shown.replaced.size}/>
    <Count label="Removed" count={shown.removed.size}/>
    <Count label="Unchanged" count={shown.unchanged}/>
    <Count label="Skipped lines" count={shown.skipped.size}/>
  </dl>
  if not changes_a_stay(shown) { <p class="empty">"There's nothing to do."</p> }
  if not shown.tips.is_empty() { <TipChanges tips={shown.tips} currency={currency}/> }
  if not shown.skipped.is_empty() { <SkippedLines skipped={shown.skipped} lines={lines}/> }
  if not shown.removed.is_empty() { <Stays title="Removed stays" stays={shown.removed}/> }
  if not shown.replaced.is_empty() { <Stays title="Replaced stays" stays={shown.replaced}/> }
  if not shown.added.is_empty() { <Stays title="New stays" stays={shown.added}/> }
}

view Count(label: Str, count: Int) {
  <div><dt>{label}</dt><dd>{count.with_commas()}</dd></div>
}

view Stays(title: Str, stays: List<StayDetails>) {
  live columns = [
    data_table.column("room", "Room"),
    data_table.column("check_in", "Arrives"),
    data_table.column("check_out", "Checks out"),
  ]
  live table = data_table.table(stays, stay => "{stay.check_in} {stay.room}", @columns)

  <h3>{title}</h3>
  <data_table.Table table={@table} label={title} cards={false}>
    view cell(stay, field) {
      match field {
        "room" => "{stay.room}"
        "check_in" => "{locale.date(stay.check_in)}"
        else => "{locale.date(stay.check_out)}"
      }
    }
  </data_table.Table>
  if @table.page_count > 1 {
    <data_table.Footer table={@table} label="Pages of {title.lower_ascii()}"/>
  }
}

table reason_text(reason: Reason) -> Str {
  :extra_cells          => "It has more cells than there are headings."
  :unknown_room         => "The hotel has no such room."
  :unreadable_arrival   => "Its arrival can't be read as a date."
  :unreadable_departure => "Its departure can't be read as a date."
  :wrong_length         => "It isn't 1 to 366 nights."
  :clashes              => "It shares a night with another line in that room."
  :replaces_settled     => "It would replace a stay that's settled."
  :removes_settled      => "It would remove a stay that's settled."
}

data SkippedRow { number: Int, room: Text, reason: Text }

SkippedRow is fields.Fields

fn skipped_rows(skipped: [Skipped], lines: [Line]) -> List<SkippedRow> {
  rooms = Map.of(lines, line => (line.number, line.room))
  skipped.map(it => SkippedRow {
    number: it.number,
    room: rooms.get(it.number) else panic("only a line that was sent is skipped"),
    reason: reason_text(it.reason),
  })
}

view SkippedLines(skipped: List<Skipped>, lines: List<Line>) {
  live columns = [
    data_table.column("number", "Line"),
    data_table.column("room", "Room"),
    data_table.column("reason", "Why"),
  ]
  live rows = skipped_rows(skipped, lines)
  live table = data_table.table(@rows, row => "{row.number}", @columns)

  <h3>"Skipped lines"</h3>
  <data_table.Table table={@table} label="Skipped lines" cards={false}/>
  if @table.page_count > 1 {
    <data_table.Footer table={@table} label="Pages of skipped lines"/>
  }
}

data TipRow { position: Int, day: Date }

TipRow is fields.Fields

view TipChanges(tips: List<TipChange>, currency: Currency) {
  live columns = [
    data_table.column("day", "Tip"),
    data_table.column("before", "Before", has_data: false),
    data_table.column("after", "After", has_data: false),
  ]
  live rows = List.filled_by(tips.size, position => TipRow { position, day: tips[position].day })
  live table = data_table.table(@rows, row => "{row.position}", @columns)

  <h3>"Tips that would change"</h3>
  <data_table.Table table={@table} label="Tips that would change" cards={false}>
    view cell(row, field) {
      tip = tips[row.position]
      match field {
        "day" => <div class="lines">
          <span>"Room {tip.room} · {short_day(tip.day)}"</span>
          <small>"{written(tip.amount, currency)} found by {tip.finder.name}"</small>
        </div>
        "before" => <Shares division={tip.before} currency={currency}/>
        else => <Shares division={tip.after} currency={currency}/>
      }
    }
  </data_table.Table>
  if @table.page_count > 1 { <data_table.Footer table={@table} label="Pages of tips"/> }
}

view Shares(division: Division?, currency: Currency) {
  if division is some(shared) {
    <div class="lines">
      for part in shared.parts key part.person.id {
        <span>"{part.person.name} {written(part.amount, currency)}"</span>
      }
      <small>{week_name(shared.week)}</small>
    </div>
  } else {
    <span class="badge warning">"Waits"</span>
  }
}
