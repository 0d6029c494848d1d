// Everyone's balance for a week.
import calls
import icons { Icon }
import extra/data_table
import ../../share/money { Currency }
import ../../src/handovers { Cash }
import ../../src/sheet { Line, Sheet }
import ./amounts { changed_hands, direction_of, to_change_hands, written }
import ./undo_cash_dialog { CashToUndo }

pub view BalanceTable(shown: Sheet, on.undo: CashToUndo) {
  live has_cash = not shown.cash.is_empty() or shown.totals.lines.any(line => line.paid != 0.00)
  live columns = [
    data_table.column("name", "Person"),
    data_table.column("found", "Cash found"),
    data_table.column("earned", "Shares earned"),
    data_table.column("due", "Due"),
    data_table.column("paid", "Changed hands", hidden: not @has_cash),
    data_table.column("left", "Left", hidden: not @has_cash),
    data_table.column(
      "cash",
      "Cash",
      hidden: shown.cash.is_empty(),
      numeric: true,
      has_data: false,
    ),
  ]
  live table =
    data_table.table(shown.totals.lines, line => line.person_id, @columns, is_paged: false)

  <data_table.Table table={@table} label="Balances" id="balances">
    view cell(line, field) {
      match field {
        "name" => <a href="/tips?week={shown.totals.week}&person={line.person_id}">{line.name}</a>
        "found" => "{written(line.found, shown.currency)}"
        "earned" => "{written(line.earned, shown.currency)}"
        "due" => if @has_cash {
          "{to_change_hands(line.due, shown.currency)}"
        } else {
          <Due line={line} shown={shown}/>
        }
        "paid" => "{changed_hands(line.paid, shown.currency)}"
        "left" => <b class={if line.left != 0.00 { direction_of(line.left).tone }}>
          "{to_change_hands(line.left, shown.currency)}"
        </b>
        else => if shown.cash.first_where(it => it.person_id == line.person_id) is some(cash) {
          <CashButtons
            cash={cash}
            name={line.name}
            currency={shown.currency}
            key={cash.week}
            on.undo={on.undo(value)}
          />
        }
      }
    }
  </data_table.Table>
}

view Due(line: Line, shown: Sheet) {
  if line.due == 0.00 {
    <span class="muted">"Even"</span>
  } else {
    direction = direction_of(line.due)
    <b class={direction.tone}>"{direction.present} {written(line.due.abs(), shown.currency)}"</b>
  }
}

view CashButtons(cash: Cash, name: Str, currency: Currency, on.undo: CashToUndo) {
  live decision = calls.deciding_on(cash)
  live done = direction_of(cash.left).marked

  if cash.left == 0.00 {
    <span class="badge success"><Icon name={icons.check}/>"Done"</span>
  } else {
    <button
      class="small"
      aria-label="Mark {name} as {@done}"
      on.click={await Server.handovers.tick_off(@decision.seen)}
    >
      "Mark as {@done}"
    </button>
  }
  if cash.handovers.last() is some(latest) {
    undo = "Undo {written(latest.abs(), currency)}"
    " "
    <button
      class="ghost small"
      aria-label="{undo} for {name}"
      on.click={on.undo(CashToUndo { seen: @decision.seen, name, latest })}
    >
      {undo}
    </button>
  }
}
