// A list of tips, each of which opens to show how it's shared.
import icons { Icon }
import locale
import ../../share/money { Currency }
import ../../src/tip_cards { StayCard, TipCard }
import ./amounts { written }
import ./dates { short_day }

// With a `person_id`, each row shows that person's share.
pub view TipList(
  tips: List<TipCard>,
  stays: List<StayCard>,
  currency: Currency,
  person_id: Text? = none,
  ...div,
) {
  <div class="tips" ...>
    for tip in tips {
      <TipRow tip={tip} stays={stays} currency={currency} person_id={person_id}/>
    }
  </div>
}

// A stay's days are only drawn once the row is opened, since it may have hundreds, and as many
// tips.
view TipRow(tip: TipCard, stays: List<StayCard>, currency: Currency, person_id: Text?) {
  var was_opened = false

  <details on.toggle={@was_opened = true}>
    <Summary tip={tip} currency={currency} person_id={person_id}/>
    <div class="working">
      if @was_opened and stays.first_where(card => tip.stay == card.stay) is some(card) {
        <StayDays card={card} person_id={person_id}/>
      }
      <Shares tip={tip} currency={currency} person_id={person_id}/>
    </div>
  </details>
}

view Summary(tip: TipCard, currency: Currency, person_id: Text?) {
  own_share = tip.shares.first_where(share => person_id == share.person.id)

  <summary>
    <span class="what">
      <span><b>"Room {tip.room}"</b>" · {short_day(tip.day)}"</span>
      <small>"{written(tip.amount, currency)} found by {tip.finder.name}"</small>
    </span>
    <span class="outcome">
      match tip.status {
        :needs_stay => <span class="badge warning">"No stay yet"</span>
        :needs_cleanings => <span class="badge warning">"No cleanings"</span>
        :counts_in(_) => if own_share is some(share) {
          <b>{written(share.amount, currency)}</b>
          <small>"share"</small>
        } else if person_id is none {
          <b>{written(tip.amount, currency)}</b>
          <small>{tip.shares.size.with_noun("share", "shares")}</small>
        } else {
          <small>"No share"</small>
        }
      }
    </span>
    <Icon name={icons.chevron_down} class="chevron"/>
  </summary>
}

view StayDays(card: StayCard, person_id: Text?) {
  <ol class="stay-days" aria-label="Who cleaned room {card.stay.room}">
    for i, stay_day in card.days {
      <li
        class.missed={stay_day.cleaners.is_empty()}
        class.own={stay_day.cleaners.any(cleaner => person_id == cleaner.id)}
      >
        <small>
          "{locale.date(stay_day.day, :short_weekday)} {stay_day.day.day}"
          if i == card.days.size - 1 { <b class="double">" ×2"</b> }
        </small>
        <span>
          if stay_day.cleaners.is_empty() {
            "Nobody"
          } else {
            {locale.list(stay_day.cleaners.map(cleaner => cleaner.name))}
          }
        </span>
      </li>
    }
  </ol>
}

view Shares(tip: TipCard, currency: Currency, person_id: Text?) {
  match tip.status {
    :needs_stay => <p class="muted">
      "No stay covers room {tip.room} on that day. This tip is shared once a supervisor enters one."
    </p>
    :needs_cleanings => <p class="muted">
      "Nobody has recorded a cleaning during this stay. This tip is shared once someone does."
    </p>
    :counts_in(week) => {
      whole = tip.shares.sum(share => share.points)
      <ul class="shares">
        for share in tip.shares key share.person.id {
          <li class.own={person_id == share.person.id}>
            <span>{share.person.name}</span>
            <small>"{share.points} of {whole.with_noun("point", "points")}"</small>
            <span>{written(share.amount, currency)}</span>
          </li>
        }
      </ul>
      if week != tip.day.monday() {
        <p class="muted">"It counts in the week of {locale.date(week, :month_and_day)}."</p>
      }
    }
  }
}
