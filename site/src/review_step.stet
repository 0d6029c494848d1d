// The step in which a supervisor reads the preview of an import or of its undo, and confirms it.
import calls { Seen }

// It doesn't follow other people's changes, so what's confirmed is what was read. It `is_renewed`
// if it replaces one that was out of date by the time that it was confirmed.
pub data Review<T> { shown: T, fingerprint: Text, is_renewed: Bool }

// `done` is a word such as "imported". `accept` labels the button that confirms, and is none if
// there's nothing to confirm. `first_button` goes before that, or before Close.
pub view ReviewStep<T: Copy + Owned>(
  review: Review<T>,
  title: Str,
  done: Str,
  accept: Str?,
  children: view(),
  first_button: view(),
  on.confirm: Seen<Text>,
  on.close,
) {
  live decision = calls.deciding_on(review.fingerprint)

  <div class="stack">
    // This brings a new preview's top into view, and takes the focus off the button that confirms.
    <h2 tabindex="-1" autofocus>{title}</h2>
    if review.is_renewed {
      <p class="alert warning" role="alert">
        "Something changed after your preview, so nothing was {done}. Here's the new one."
      </p>
    }
    children()
    <footer class="dialog-buttons">
      first_button()
      if accept is some(label) {
        <button class="primary" on.click={await on.confirm(@decision.seen)}>{label}</button>
      } else {
        <button on.click={on.close()}>"Close"</button>
      }
    </footer>
  </div>
}
