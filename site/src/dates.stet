// How days and weeks are written, and the links that move between weeks.
import icons { Icon }
import locale
import time { Date, TimeOfDay }
import ../../share/calendar { Week, step, sunday_of }

// As in "Mon, Mar 1".
pub fn short_day(day: Date) -> Text {
  "{locale.date(day, :short_weekday)}, {locale.date(day, :month_and_day)}"
}

// As in "Mar 1, 2027 at 9:00 AM".
pub fn day_and_time(day: Date, of_day: TimeOfDay) -> Text {
  "{locale.date(day)} at {locale.time(of_day)}"
}

pub fn week_name(week: Week) -> Text { "Week of {locale.date(week, :month_and_day)}" }

pub fn week_span(week: Week) -> Text {
  "{locale.date(week, :month_and_day)} – {locale.date(sunday_of(week))}"
}

// `on.pick` gets a day in the week to show, or none to follow today.
pub view WeekPicker(week: Week, today: Date, on.pick: Date?) {
  <div class="row week-picker" role="group" aria-label="Week">
    if week != today.monday() {
      <button on.click={on.pick(none)}>"Back to today"</button>
    }
    <button class="icon" aria-label="Previous week" on.click={on.pick(step(week, -7))}>
      <Icon name={icons.chevron_left}/>
    </button>
    <button class="icon" aria-label="Next week" on.click={on.pick(step(week, 7))}>
      <Icon name={icons.chevron_right}/>
    </button>
  </div>
}
