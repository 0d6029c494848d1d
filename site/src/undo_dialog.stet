// Says who made the last import, and has the dialog in which a supervisor undoes it.
import calls { Seen }
import icons { Icon }
import widgets/dialog
import widgets/toasts
import ../../share/money { Currency }
import ../../src/import_undo { UndoProposal }
import ../../src/last_import { LastImport }
import ./dates { day_and_time }
import ./import_preview { UndoDetails, undoes_a_stay }

// A preview doesn't follow other people's changes, so what's confirmed is what was read.
data Review { proposal: UndoProposal, is_renewed: Bool }

pub view UndoImport(last: LastImport?, currency: Currency) {
  var review: Review? = none

  fn preview(is_renewed: Bool) {
    latest = await Server.import_undo.preview()
    @review = latest.map(proposal => Review { proposal, is_renewed })
    if latest is none { toasts.show("The last import has already been undone.") }
  }

  fn confirm(seen: Seen<Text>) {
    await Server.import_undo.confirm(seen) catch error {
      if error.code != "changed_elsewhere" and error.kind is not :not_found { fail error }
      await preview(true)
      return
    }

    toasts.show("The import is undone.", kind: :success)
    @review = none
  }

  if last is some(made) {
    <div class="row last-import">
      <p class="muted">{made_by(made)}</p>
      <button class="small" on.click={await preview(false)}>
        <Icon name={icons.undo_2}/>
        "Undo import"
      </button>
    </div>
  }
  if @review is some(review) {
    <dialog.Dialog aria-label="Undo the last import" id="undo" on.close={@review = none}>
      <ReviewStep
        key={review.proposal.fingerprint}
        review={review}
        currency={currency}
        on.confirm={await confirm(value)}
        on.close={@review = none}
      />
    </dialog.Dialog>
  }
}

fn made_by(made: LastImport) -> Text {
  "Last import by {made.by}, on {day_and_time(made.day, made.time)}."
}

view ReviewStep(review: Review, currency: Currency, on.confirm: Seen<Text>, on.close) {
  live decision = calls.deciding_on(review.proposal.fingerprint)
  shown = review.proposal.shown

  <div class="stack">
    // This brings a new preview's top into view, and takes the focus off its Undo button.
    <h2 tabindex="-1" autofocus>"What undoing would do"</h2>
    if review.is_renewed {
      <p class="alert warning" role="alert">
        "Something changed after your preview, so nothing was undone. Here's the new one."
      </p>
    }
    <p class="muted">"{made_by(shown.made)} It can be undone only once."</p>
    <UndoDetails shown={shown} currency={currency}/>
    <footer>
      if undoes_a_stay(shown) {
        <button on.click={on.close()}>"Cancel"</button>
        <button class="primary" on.click={await on.confirm(@decision.seen)}>"Undo it"</button>
      } else {
        <button on.click={on.close()}>"Close"</button>
      }
    </footer>
  </div>
}
