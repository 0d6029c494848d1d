// The page. Each screen is a view with an address. To add one, write it in a file of its own and
// import that file here.
import calls { CallError }
import router
import site
import ../../src/account
import ./layout { Layout, Porch, Shell }
import ./account_screen
import ./board_screen
import ./day_screen
import ./hotel_screen
import ./people_screen
import ./reset_screens
import ./sheet_screen
import ./sign_in { SignInForm }
import ./statement_screen

const config = site.Config {}

// Sends each person to the screen that they use most.
view Home() at "/" in Shell {
  live me = await Server.account.me()

  task move_on {
    router.replace(if @me.is_supervisor { "/stays" } else { "/day" })
  }
}

// This takes a screen's place if there's no such address, or if a query that the screen awaits is
// refused.
view ErrorPage(error: CallError) at else in Layout {
  <Porch>
    // If a session has just ended, the layout is already offering a sign-in.
    if error.kind is :signed_out and not Server.session_ended {
      <SignInForm/>
    } else {
      <h1>{error.message}</h1>
      <a href="/">"Go to the first screen"</a>
    }
  </Porch>
}
