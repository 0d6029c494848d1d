// The tips that someone found on one day, and the form that records another.
import calls
import icons { Icon }
import widgets/dialog
import widgets/toasts
import ../../share/money { Currency }
import ../../src/tips
import ../../src/workday { OwnTip, Workday }
import ./amounts { written }
import ./layout { Field }

pub view FoundTips(shown: Workday) {
  <section class="stack" id="tips">
    <hgroup>
      <h2>"Tips found"</h2>
      <p>"Keep the cash. “My tips” says what to hand in."</p>
    </hgroup>
    if not shown.tips.is_empty() {
      <ul class="list found-tips">
        for tip in shown.tips {
          is_ticked = shown.doors.any(door => door.room == tip.room and door.is_done)
          <TipRow tip={tip} currency={shown.currency} is_ticked={is_ticked}/>
        }
      </ul>
    }
    <NewTipForm shown={shown}/>
  </section>
}

view TipRow(tip: OwnTip, currency: Currency, is_ticked: Bool) {
  live label = "{written(tip.amount, currency)} in room {tip.room}"

  <li>
    <div>
      <b>{@label}</b>
      if not is_ticked and not tip.is_settled {
        <small class="warning">"This room isn't ticked. Tick it if you cleaned it."</small>
      }
    </div>
    if tip.is_settled {
      <span class="badge">"Settled"</span>
    } else {
      <button
        class="ghost icon"
        aria-label="Remove {@label}"
        on.click={
          if await dialog.confirm("Remove {@label}?", accept: "Remove", is_destructive: true) {
            await Server.tips.remove(tip.id)
          }
        }
      >
        <Icon name={icons.trash_2}/>
      </button>
    }
  </li>
}

view NewTipForm(shown: Workday) {
  fn record(room: Text, amount: Text) {
    tip = money.read_tip(amount) else fail calls.invalid(
      "Enter an amount from 0.01 to 9999.99, with no mark for thousands.",
      field: "amount",
    )
    await Server.tips.add(shown.person.id, shown.day, room, tip)
  }

  <form
    class="card"
    key="{shown.person.id} {shown.day}"
    on.submit={
      await record(form)
      form.reset()
      toasts.show("The tip is recorded.", kind: :success)
    }
  >
    <div class="row inline-form">
      <div>
        <label>
          "Room"
          <select name="room" required>
            <option value="">"Choose"</option>
            // The rooms that they've ticked come first.
            for door in shown.doors.sorted_by(door => not door.is_done) {
              <option value={door.room}>{door.room}</option>
            }
          </select>
        </label>
      </div>
      <Field
        label="Amount ({shown.currency.code})"
        name="amount"
        inputmode="decimal"
        autocomplete="off"
        required
      />
    </div>
    <button class="primary"><Icon name={icons.coins}/>"Record tip"</button>
  </form>
}
