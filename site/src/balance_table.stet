// Everyone's balance for a week.
import extra/data_table
import ../../src/sheet { Line, Sheet }
import ./amounts { written }

pub view BalanceTable(shown: Sheet) {
  live columns = [
    data_table.column("name", "Person"),
    data_table.column("found", "Cash found"),
    data_table.column("earned", "Shares earned"),
    data_table.column("due", "Balance"),
  ]
  live table =
    data_table.table(shown.totals.lines, line => line.person_id, @columns, is_paged: false)

  <data_table.Table table={@table} label="Balances" id="balances">
    view cell(line, field) {
      match field {
        "name" => <a href="/tips?week={shown.totals.week}&person={line.person_id}">{line.name}</a>
        "found" => "{written(line.found, shown.currency)}"
        "earned" => "{written(line.earned, shown.currency)}"
        else => <Due line={line} shown={shown}/>
      }
    }
  </data_table.Table>
}

view Due(line: Line, shown: Sheet) {
  amount = written(line.due.abs(), shown.currency)

  if line.due > 0.00 {
    <b class="success">"Receives {amount}"</b>
  } else if line.due < 0.00 {
    <b class="primary">"Hands in {amount}"</b>
  } else {
    <span class="muted">"Even"</span>
  }
}
