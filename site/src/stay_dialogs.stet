// The dialogs in which a supervisor enters a stay and changes one.
import calls
import editing { Draft }
import widgets/dialog
import widgets/toasts
import ../../src/stays { ShownStay, StayDetails }
import ./dates { short_day }
import ./layout { Field }

pub view NewStayDialog(suggestion: StayDetails, rooms: List<Text>, on.close) {
  var draft = Draft<StayDetails>.blank().preset((edit new) => new.set(suggestion))

  <dialog.Dialog aria-label="New stay" on.close={on.close()}>
    <form
      edits={edit @draft}
      key={1}
      on.submit={
        await Server.stays.add(form)
        toasts.show("The stay is saved.", kind: :success)
        on.close()
      }
    >
      <h2>"New stay"</h2>
      <StayFields stay={edit @draft} rooms={rooms}/>
      <footer>
        <button type="button" on.click={on.close()}>"Cancel"</button>
        <button class="primary">"Save stay"</button>
      </footer>
    </form>
  </dialog.Dialog>
}

pub view EditStayDialog(stay: ShownStay, rooms: List<Text>, on.close) {
  var draft = Draft.of(stay.details)
  live decision = calls.deciding_on(stay)

  fn remove() {
    detail = "Its cleanings stay recorded. Any tip from it waits until a stay covers it again."
    if await dialog.confirm("Remove this stay?", detail, accept: "Remove", is_destructive: true) {
      await Server.stays.remove(@decision.seen)
    }
  }

  <dialog.Dialog aria-label="Stay in room {stay.details.room}" on.close={on.close()}>
    <form
      edits={edit @draft}
      key={stay.id}
      on.submit={
        await Server.stays.update(stay.id, form)
        await on.close()
      }
    >
      <h2>"Stay in room {stay.details.room}"</h2>
      if stay.is_settled {
        <p>"{short_day(stay.details.check_in)} to {short_day(stay.details.check_out)}"</p>
        <p class="muted">"A tip from this stay has been settled. Reopen its week to change it."</p>
        <footer><button type="button" on.click={on.close()}>"Close"</button></footer>
      } else {
        <StayFields stay={edit @draft} rooms={rooms}/>
        <footer>
          <button type="button" class="ghost" on.click={await remove()}>"Remove stay"</button>
          <button type="button" on.click={on.close()}>"Cancel"</button>
          <button class="primary">"Save stay"</button>
        </footer>
      }
    </form>
  </dialog.Dialog>
}

view StayFields(edit stay: Draft<StayDetails>, rooms: List<Text>) {
  <label>
    "Room"
    <select value={edit @stay.room}>
      for room in rooms { <option value={room}>{room}</option> }
    </select>
  </label>
  <div class="row inline-form">
    <Field label="Arrives" type="date" value={edit @stay.check_in} required/>
    <Field label="Checks out" type="date" value={edit @stay.check_out} required/>
  </div>
  <p class="muted">
    "Cleanings count from the day after arrival, and the one on the day of checkout counts double."
  </p>
}
