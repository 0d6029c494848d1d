// A screen keeps showing the old day, week or person until the one that was picked has come.
// Nothing there may be changed meanwhile, or a tap would go to what's being left.
import router
import time { Date }

// Goes around whatever can be changed. `is_picked` says that it's what the address asks for.
pub view UntilShown(is_picked: Bool, on.back, children: view()) {
  // While another screen loads, a pick on this one doesn't reach the address.
  live is_waiting = not is_picked or router.url != router.shown_url()

  <div class="until-shown">
    if @is_waiting {
      <div class="waiting">
        <span role="status">"Loading…"</span>
        <button class="small" on.click={on.back()}>"Go back"</button>
      </div>
    }
    <fieldset disabled={@is_waiting}>children()</fieldset>
  </div>
}

// A screen's parameters won't do for this. After a link or Back, they're the old ones until the new
// result has come.
pub fn picked(name: Str) -> Text? {
  value = try router.query(name)
  if value.is_empty() { none } else { value }
}

pub fn picked_date(name: Str) -> Date? { Date.parse(try picked(name)) }
