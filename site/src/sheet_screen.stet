// Where a supervisor checks a week's tips and settles up with everyone.
import router
import time { Date }
import ../../src/handovers
import ../../src/sheet { Sheet }
import ./amounts { written }
import ./balance_table { BalanceTable }
import ./closing_bar { ClosingBar }
import ./dates { WeekPicker, week_name, week_span }
import ./layout { Shell }
import ./tip_list { TipList }
import ./undo_cash_dialog { CashToUndo, UndoCashDialog }
import ./until_shown { UntilShown, picked_date }
import ./worth_a_look { WorthALook, things_worth_a_look }

view SheetScreen(edit week: Date? = none) at "/settle" in Shell {
  live shown = await Server.sheet.week_of(@week)
  live is_picked = @shown.totals.week == (picked_date("week") else @shown.today).monday()
  var to_undo: CashToUndo? = none

  fn answer(is_accepted: Bool) {
    asked = @to_undo.take() else return
    if is_accepted { await Server.handovers.undo(asked.seen) }
  }

  <title>"Settle up"</title>
  <header>
    <hgroup><h1>"Settle up"</h1><p>{week_span(@shown.totals.week)}</p></hgroup>
    <WeekPicker week={@shown.totals.week} today={@shown.today} on.pick={@week = value}/>
  </header>
  <UntilShown is_picked={@is_picked} on.back={router.replace("/settle?week={@shown.totals.week}")}>
    <ClosingBar shown={@shown} key={@shown.totals.week}/>
    if not @shown.unfinished_weeks.is_empty() {
      <p class="row">
        "Cash has still to change hands for:"
        for other in @shown.unfinished_weeks key other {
          <a href="/settle?week={other}">{week_name(other)}</a>
        }
      </p>
    }
    if @shown.tips.is_empty() {
      <p class="empty">"No tips from this week's checkouts."</p>
    }
    if not @shown.totals.lines.is_empty() {
      <Figures shown={@shown}/>
      <BalanceTable shown={@shown} on.undo={@to_undo = value}/>
    }
  </UntilShown>
  if @to_undo is some(asked) {
    <UndoCashDialog asked={asked} currency={@shown.currency} on.answer={await answer(value)}/>
  }
  <div class="columns">
    if things_worth_a_look(@shown) > 0 { <WorthALook shown={@shown} key={@shown.totals.week}/> }
    <section class="wide stack">
      if not @shown.tips.is_empty() {
        <h2>"Tips in this week"</h2>
        <TipList id="counted" tips={@shown.tips} stays={@shown.stays} currency={@shown.currency}/>
      }
      if not @shown.carried_over.is_empty() {
        <h2>"Not counted yet"</h2>
        <TipList
          id="carried-over"
          tips={@shown.carried_over}
          stays={@shown.stays}
          currency={@shown.currency}
        />
      }
    </section>
  </div>
}

view Figures(shown: Sheet) {
  lines = shown.totals.lines
  still_due = lines.map(line => line.left)
  to_collect = still_due.filter(due => due < 0.00).sum(due => -due)
  to_pay = still_due.filter(due => due > 0.00).sum(due => due)

  <dl class="stats">
    <div>
      <dt>{shown.tips.size.with_noun("tip", "tips")}</dt>
      <dd>{written(lines.sum(line => line.found), shown.currency)}</dd>
    </div>
    <div><dt>"To collect"</dt><dd>{written(to_collect, shown.currency)}</dd></div>
    <div><dt>"To pay out"</dt><dd>{written(to_pay, shown.currency)}</dd></div>
  </dl>
}
