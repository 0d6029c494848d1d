// Asks before cash is undone, since Undo is where a second tap on "Mark as paid" lands.
import calls { Seen }
import locale
import widgets/dialog
import ../../share/money { Currency, Money }
import ../../src/handovers { Cash }
import ./amounts { direction_of, written }

// Someone's cash as it was when Undo was pressed, with its latest handover.
pub data CashToUndo { seen: Seen<Cash>, name: Text, latest: Money }

// `dialog.confirm` won't do, since it takes its question away if someone else's undo takes the
// button.
pub view UndoCashDialog(asked: CashToUndo, currency: Currency, on.answer: Bool) {
  verb = direction_of(asked.latest).past
  question = "Undo the {written(asked.latest.abs(), currency)} that {asked.name} {verb}?"
  week = locale.date(asked.seen.value.week, :month_and_day)

  <dialog.AlertDialog aria-label={question} on.close={on.answer(false)}>
    <div class="stack">
      <h2>{question}</h2>
      <p>
        "It will no longer be ticked off for the week of {week}, and they'll get a note of that."
      </p>
      <footer class="dialog-buttons">
        <button autofocus on.click={on.answer(false)}>"Cancel"</button>
        <button class="danger" on.click={await on.answer(true)}>"Undo it"</button>
      </footer>
    </div>
  </dialog.AlertDialog>
}
