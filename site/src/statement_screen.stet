// Where a cleaner sees what to hand in or receive for a week. A supervisor can open anyone's.
import locale
import time { Date }
import ../../share/money { Currency }
import ../../src/account
import ../../src/corrections { Notice }
import ../../src/statement { Statement }
import ./amounts { changed_hands, direction_of, to_change_hands, written }
import ./dates { WeekPicker, short_day, week_name, week_span }
import ./layout { Shell }
import ./person_picker { PersonPicker }
import ./tip_list { TipList }

view StatementScreen(edit week: Date? = none, edit person: Text? = none) at "/tips" in Shell {
  live me = await Server.account.me()
  live shown = await Server.statement.of(@week, @person)
  live is_own = @shown.person.id == @me.id
  live title = if @is_own { "My tips" } else { "{@shown.person.name}'s tips" }

  <title>{@title}</title>
  <header>
    <hgroup><h1>{@title}</h1><p>{week_span(@shown.week)}</p></hgroup>
    if @me.is_supervisor {
      <PersonPicker chosen={@shown.person} on.pick={@person = value}/>
    }
    <WeekPicker week={@shown.week} today={@shown.today} on.pick={@week = value}/>
  </header>
  <div class="columns">
    <section class="stack">
      <Envelope shown={@shown} is_own={@is_own}/>
      if not @shown.other_weeks.is_empty() { <OtherWeeks shown={@shown}/> }
      if not @shown.corrections.is_empty() { <Corrections shown={@shown}/> }
    </section>
    <section class="wide stack">
      <h2>"Tips in this week"</h2>
      if @shown.tips.is_empty() {
        <p class="empty">"No tips from this week's checkouts."</p>
      } else {
        <TipList
          id="counted"
          tips={@shown.tips}
          stays={@shown.stays}
          currency={@shown.currency}
          person_id={@shown.person.id}
        />
      }
      if not @shown.carried_over.is_empty() {
        <hgroup>
          <h2>"Not counted yet"</h2>
          <p>
            "These are waiting for a stay, a cleaning or a checkout. Their finders keep the cash for now."
          </p>
        </hgroup>
        <TipList
          id="carried-over"
          tips={@shown.carried_over}
          stays={@shown.stays}
          currency={@shown.currency}
          person_id={@shown.person.id}
        />
      }
    </section>
  </div>
}

view Envelope(shown: Statement, is_own: Bool) {
  // The headline is what's left, and once that's nothing, what has changed hands.
  headline = if shown.left != 0.00 { shown.left } else { shown.paid }

  <div class="envelope">
    <p class="verdict">
      if headline == 0.00 {
        <span>"Nothing to hand in or receive"</span>
      } else {
        <span>"{verdict(shown, is_own)} "</span>
        <strong>{written(headline.abs(), shown.currency)}</strong>
      }
    </p>
    <dl>
      <div><dt>"Shares earned"</dt><dd>{written(shown.earned, shown.currency)}</dd></div>
      <div><dt>"Cash found"</dt><dd>{written(shown.found, shown.currency)}</dd></div>
      if shown.is_closed or not shown.receipts.is_empty() {
        <div><dt>"Due"</dt><dd>{to_change_hands(shown.due, shown.currency)}</dd></div>
        <div><dt>"Changed hands"</dt><dd>{changed_hands(shown.paid, shown.currency)}</dd></div>
        <div><dt>"Left"</dt><dd>{to_change_hands(shown.left, shown.currency)}</dd></div>
      }
    </dl>
    <div class="notes">
      for i, receipt in shown.receipts key i {
        amount = changed_hands(receipt.amount, shown.currency)
        <p class="note">"{receipt.by} ticked off {amount} on {locale.date(receipt.on)}."</p>
      }
      <p class="note">{note(shown)}</p>
    </div>
  </div>
}

fn verdict(shown: Statement, is_own: Bool) -> Text {
  if shown.left == 0.00 {
    who = if is_own { "You" } else { shown.person.name }
    return "{who} {direction_of(shown.paid).past}"
  }

  verb = direction_of(shown.left).verb
  if is_own { "You {verb}" } else { "{shown.person.name} is to {verb}" }
}

fn note(shown: Statement) -> Text {
  if not shown.is_closed {
    return "So far. This can change until a supervisor closes the week."
  }

  if shown.left == 0.00 { return "This week is closed." }
  match direction_of(shown.left) {
    :receive => "This week is closed. Ask a supervisor for the cash."
    :hand_in => "This week is closed. Give the cash to a supervisor."
  }
}

view OtherWeeks(shown: Statement) {
  <h2>"Still to settle"</h2>
  <ul class="list other-weeks">
    for other in shown.other_weeks {
      verb = direction_of(other.left).reminder
      <li>
        <div>
          <a href="/tips?week={other.week}&person={shown.person.id}">{week_name(other.week)}</a>
          <small>
            if other.is_closed { "Closed" } else { "Not closed yet" }
          </small>
        </div>
        <b>"{verb} {written(other.left.abs(), shown.currency)}"</b>
      </li>
    }
  </ul>
}

view Corrections(shown: Statement) {
  <h2>"Changed by a supervisor"</h2>
  <ul class="list corrections">
    for i, notice in shown.corrections key i {
      <li>"{notice.by} {what_changed(notice, shown.currency)}."</li>
    }
  </ul>
}

fn what_changed(notice: Notice, currency: Currency) -> Text {
  place = "room {notice.room else ""} on {short_day(notice.day)}"
  match notice.change {
    :cleaning_added => "recorded a cleaning of {place}"
    :cleaning_removed => "removed a cleaning of {place}"
    :tip_added(amount) => "recorded {written(amount, currency)} found in {place}"
    :tip_removed(amount) => "removed {written(amount, currency)} found in {place}"
    :handover_undone(amount) => {
      week = locale.date(notice.day, :month_and_day)
      "undid {changed_hands(amount, currency)} for the week of {week}"
    }
  }
}
