// Says who made the last import, and has the dialog in which a supervisor undoes it.
import calls { Seen }
import icons { Icon }
import widgets/dialog
import widgets/toasts
import ../../share/money { Currency }
import ../../src/import_undo { UndoPreview }
import ../../src/last_import { LastImport }
import ./dates { day_and_time }
import ./import_preview { UndoDetails, undoes_a_stay }
import ./review_step { Review, ReviewStep }

pub view UndoImport(last: LastImport?, currency: Currency) {
  var review: Review<UndoPreview>? = none

  fn preview(is_renewed: Bool) {
    latest = await Server.import_undo.preview()
    @review = latest.map(it => Review { shown: it.shown, fingerprint: it.fingerprint, is_renewed })
    if latest is none { toasts.show("The last import has already been undone.") }
  }

  fn confirm(seen: Seen<Text>) {
    await Server.import_undo.confirm(seen) catch error {
      if error.code != "changed_elsewhere" and error.kind is not :not_found { fail error }
      await preview(true)
      return
    }

    toasts.show("The import is undone.", kind: :success)
    @review = none
  }

  if last is some(made) {
    <div class="row last-import">
      <p class="muted">{made_by(made)}</p>
      <button class="small" on.click={await preview(false)}>
        <Icon name={icons.undo_2}/>
        "Undo import"
      </button>
    </div>
  }
  if @review is some(review) {
    can_undo = undoes_a_stay(review.shown)
    <dialog.Dialog aria-label="Undo the last import" id="undo" on.close={@review = none}>
      <ReviewStep
        key={review.fingerprint}
        review={review}
        title="What undoing would do"
        done="undone"
        accept={if can_undo { "Undo it" } else { none }}
        on.confirm={await confirm(value)}
        on.close={@review = none}
      >
        view first_button() {
          if can_undo { <button on.click={@review = none}>"Cancel"</button> }
        }
        <p class="muted">"{made_by(review.shown.made)} It can be undone only once."</p>
        <UndoDetails shown={review.shown} currency={currency}/>
      </ReviewStep>
    </dialog.Dialog>
  }
}

fn made_by(made: LastImport) -> Text {
  "Last import by {made.by}, on {day_and_time(made.day, made.time)}."
}
