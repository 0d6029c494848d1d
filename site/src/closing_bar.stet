// Says whether a week can be closed, and has the buttons that close and reopen it.
import calls
import locale
import widgets/dialog
import ../../src/closing
import ../../src/sheet { Sheet }
import ./worth_a_look { things_worth_a_look }

pub view ClosingBar(shown: Sheet) {
  live decision = calls.deciding_on(shown.totals)
  live things = things_worth_a_look(shown)

  fn close() {
    detail = "Its shares will be final, and everyone will see what to hand in or receive."
    if await dialog.confirm("Close this week?", detail, accept: "Close it") {
      await Server.closing.close(@decision.seen)
    }
  }

  fn reopen() {
    detail = "Its shares can then change again, until you close it. Its cash stays ticked off."
    if await dialog.confirm("Reopen this week?", detail, accept: "Reopen it") {
      await Server.closing.reopen(shown.totals.week)
    }
  }

  <div class="closing-bar" class.calls-for-action={shown.stage is :ready | :behind(_)}>
    match shown.stage {
      :running => <p>
        "These figures can still change. The week can be closed once Sunday is over."
      </p>
      :behind(week) => {
        <p>"The week of {locale.date(week, :month_and_day)} hasn't been closed yet."</p>
        <a class="button primary" href="/settle?week={week}">"Go to that week"</a>
      }
      :ready => {
        <p>
          "This week is over. Close it once everyone has recorded their rooms."
          if @things > 0 {
            <b>" First see {@things.with_noun("thing", "things")} worth a look, below."</b>
          }
        </p>
        <button class="primary" on.click={await close()}>"Close the week"</button>
      }
      :closed(may_reopen) => {
        <p>"This week is closed, so its shares are final."</p>
        if may_reopen {
          <button on.click={await reopen()}>"Reopen"</button>
        } else {
          <small>"Only the latest closed week can be reopened."</small>
        }
      }
    }
  </div>
}
