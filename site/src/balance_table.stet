// Everyone's balance for a week.
import calls
import icons { Icon }
import extra/data_table
import ../../src/handovers { Cash }
import ../../src/sheet { Line, Sheet }
import ./amounts { written }

pub view BalanceTable(shown: Sheet) {
  live columns = [
    data_table.column("name", "Person"),
    data_table.column("found", "Cash found"),
    data_table.column("earned", "Shares earned"),
    data_table.column("due", "Balance"),
    data_table.column(
      "cash",
      "Cash",
      hidden: shown.cash.is_empty(),
      numeric: true,
      has_data: false,
    ),
  ]
  live table =
    data_table.table(shown.totals.lines, line => line.person_id, @columns, is_paged: false)

  <data_table.Table table={@table} label="Balances" id="balances">
    view cell(line, field) {
      match field {
        "name" => <a href="/tips?week={shown.totals.week}&person={line.person_id}">{line.name}</a>
        "found" => "{written(line.found, shown.currency)}"
        "earned" => "{written(line.earned, shown.currency)}"
        "due" => <Due line={line} shown={shown}/>
        else => if shown.cash.first_where(it => it.person_id == line.person_id) is some(cash) {
          <CashButton cash={cash} name={line.name} key={cash.week}/>
        }
      }
    }
  </data_table.Table>
}

view Due(line: Line, shown: Sheet) {
  amount = written(line.due.abs(), shown.currency)

  if line.due > 0.00 {
    <b class="success">"Receives {amount}"</b>
  } else if line.due < 0.00 {
    <b class="primary">"Hands in {amount}"</b>
  } else {
    <span class="muted">"Even"</span>
  }
}

view CashButton(cash: Cash, name: Str) {
  live decision = calls.deciding_on(cash)
  live done = if cash.due > 0.00 { "paid" } else { "handed in" }

  if cash.is_done {
    <span class="badge success"><Icon name={icons.check}/>"Done"</span>
    " "
    <button
      class="ghost small"
      aria-label="Undo for {name}"
      on.click={await Server.handovers.set_done(@decision.seen, false)}
    >
      "Undo"
    </button>
  } else {
    <button
      class="small"
      aria-label="Mark {name} as {@done}"
      on.click={await Server.handovers.set_done(@decision.seen, true)}
    >
      "Mark as {@done}"
    </button>
  }
}
