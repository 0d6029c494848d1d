// The frames that go around the screens.
import avatar { Avatar }
import icons { Icon }
import router
import widgets/dialog
import widgets/toasts
import ../../src/account
import ../../src/hotel
import ./sign_in { SignInAgain }

// Goes around every screen.
pub view Layout(children: view()) {
  <title>"Whole Stay"</title>
  if Server.session_ended { <SignInAgain/> }

  // An invisible screen keeps its typing and its scroll position.
  <div class.signed-out={Server.session_ended}>children()</div>
  <dialog.ConfirmDialog/>
  <toasts.ToastList/>

  // The last title wins, and the screen's may be private.
  if Server.session_ended { <title>"Sign in again"</title> }
}

// Goes around the screens that a visitor can see.
pub view Porch(children: view()) {
  <div class="porch">
    <aside>
      <p class="brand"><Icon name={icons.hand_coins}/>"Whole Stay"</p>
      <p class="motto">
        "One tip on the last morning, shared by everyone who looked after the room."
      </p>
    </aside>
    <main class="stack">children()</main>
  </div>
}

// Goes around the screens that need an account.
pub view Shell(children: view()) in Layout {
  live me = await Server.account.me()
  live details = await Server.hotel.details()

  task live { await Server.follow_changes() }

  <div class="shell">
    <header>
      <a class="brand" href="/" aria-label={@details.name}>
        <Icon name={icons.hand_coins}/><span>{@details.name}</span>
      </a>
      <nav>
        <NavLink screen="day" icon={icons.bed_double} label="My rooms"/>
        <NavLink screen="tips" icon={icons.coins} label="My tips"/>
        if @me.is_supervisor {
          <NavLink screen="stays" icon={icons.calendar_range} label="Stays"/>
          <NavLink screen="settle" icon={icons.scale} label="Settle up"/>
          <NavLink screen="people" icon={icons.users} label="People"/>
          <NavLink screen="hotel" icon={icons.hotel} label="Hotel"/>
        }
      </nav>
      <div class="row">
        <a class="me" href="/account" aria-label="Your account">
          <Avatar name={@me.name}/>
          <span class="wide-only">{@me.name}</span>
        </a>
        <button class="ghost small" on.click={Server.sign_out("/")}>"Sign out"</button>
      </div>
    </header>
    <main class="flow">children()</main>
  </div>
}

view NavLink(screen: Str, icon: icons.Drawing, label: Str) {
  <a href="/{screen}" aria-current={if router.segments().first() == screen { "page" }}>
    <Icon name={icon}/>
    {label}
  </a>
}

// An input and its label. If what's typed is refused, Stet puts the reason after the label, inside
// the div.
pub view Field(label: Str, ...input) {<div><label>{label} <input .../></label></div>}
