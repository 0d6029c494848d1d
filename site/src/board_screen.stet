// A supervisor's chart of the week, with a row for each room and a bar for each stay.
import icons { Icon }
import locale
import time { Date }
import ../../share/calendar { Week, days_of, step, sunday_of }
import ../../share/money { Currency }
import ../../src/board { Board, Morning, RoomWeek }
import ../../src/stays { ShownStay, StayDetails }
import ./amounts { written }
import ./dates { WeekPicker, short_day, week_span }
import ./import_dialog { ImportDialog }
import ./layout { Shell }
import ./stay_dialogs { EditStayDialog, NewStayDialog }
import ./undo_import_dialog { UndoImport }

view BoardScreen(edit week: Date? = none) at "/stays" in Shell {
  live shown = await Server.board.week_of(@week)
  live room_names = @shown.rooms.map(row => row.room)
  var suggestion: StayDetails? = none
  var is_importing = false
  var open_id: Text? = none
  live open_stay = @shown.rooms.flat_map(row => row.stays).first_where(stay => @open_id == stay.id)

  fn suggest(room: Str, check_in: Date) {
    @suggestion = StayDetails { room, check_in, check_out: step(check_in, 1) }
  }

  <title>"Stays"</title>
  <header>
    <hgroup><h1>"Stays"</h1><p>{week_span(@shown.week)}</p></hgroup>
    <WeekPicker week={@shown.week} today={@shown.today} on.pick={@week = value}/>
    if @room_names.first() is some(first_room) {
      first_day = if @shown.week == @shown.today.monday() { @shown.today } else { @shown.week }
      <button on.click={@is_importing = true}><Icon name={icons.file_up}/>"Import a list"</button>
      <button class="primary" on.click={suggest(first_room, first_day)}>
        <Icon name={icons.plus}/>
        "Add a stay"
      </button>
    }
  </header>
  <UndoImport last={@shown.last_import} currency={@shown.currency}/>
  if @room_names.is_empty() {
    <p class="empty">
      <span>"Start by " <a href="/hotel">"adding the hotel's rooms"</a> "."</span>
    </p>
  } else {
    <div class="board">
      <DayHeadings week={@shown.week} today={@shown.today}/>
      for row in @shown.rooms {
        <RoomRow
          row={row}
          shown={@shown}
          on.add={suggest(row.room, value)}
          on.open={@open_id = value}
        />
      }
    </div>
    <p class="muted legend">
      "Click a stay to change it, or a free night to add one. A gray stay has been settled. Names and tips in italics are outside every stay, so they don't count."
    </p>
  }
  if @suggestion is some(suggestion) {
    <NewStayDialog suggestion={suggestion} rooms={@room_names} on.close={@suggestion = none}/>
  }
  if @is_importing {
    <ImportDialog currency={@shown.currency} on.close={@is_importing = false}/>
  }
  if @open_stay is some(stay) {
    <EditStayDialog stay={stay} rooms={@room_names} on.close={@open_id = none}/>
  }
}

view DayHeadings(week: Week, today: Date) {
  <div class="line headings">
    <span class="room">"Room"</span>
    for day in days_of(week) key day {
      <span class="day" class.today={day == today} style.grid-column-start="{morning_line(day)}">
        "{locale.date(day, :short_weekday)} "
        <b>"{day.day}"</b>
      </span>
    }
  </div>
}

view RoomRow(row: RoomWeek, shown: Board, on.add: Date, on.open: Text) {
  Board { week, today, currency, .. } = shown

  <div class="line" role="group" aria-label="Room {row.room}">
    <b class="room">{row.room}</b>
    for day in days_of(week) key day {
      // These are a shortcut for the mouse. The keyboard has "Add a stay".
      <button
        class="plain day"
        class.today={day == today}
        style.grid-column-start="{morning_line(day)}"
        tabindex="-1"
        aria-label="Add a stay in {row.room} from {short_day(day)}"
        disabled={row.stays.any(stay => stay.details.check_in <= day < stay.details.check_out)}
        on.click={on.add(day)}
      ></button>
    }
    for stay in row.stays {
      <StayBar stay={stay} week={week} on.open={on.open(stay.id)}/>
    }
    for morning in row.mornings { <Recorded morning={morning} currency={currency}/> }
  </div>
}

view StayBar(stay: ShownStay, week: Week, on.open) {
  StayDetails { room, check_in, check_out } = stay.details
  (began_earlier, goes_on) = (check_in < week, check_out > sunday_of(week))
  start = if began_earlier { morning_line(week) } else { evening_line(check_in) }
  end = if goes_on { evening_line(sunday_of(week)) + 1 } else { evening_line(check_out) }

  <button
    class="plain stay"
    class.began-earlier={began_earlier}
    class.settled={stay.is_settled}
    class.goes-on={goes_on}
    style.grid-column-start="{start}"
    style.grid-column-end="{end}"
    aria-label="Stay in {room} from {short_day(check_in)} to {short_day(check_out)}"
    on.click={on.open()}
  ></button>
}

view Recorded(morning: Morning, currency: Currency) {
  <span
    class="recorded"
    class.outside={not morning.in_a_stay}
    style.grid-column-start="{morning_line(morning.day)}"
  >
    <span class="sr-only">"{short_day(morning.day)}: "</span>
    <span class="cleaners">{morning.cleaners.join(", ")}</span>
    if morning.tips > 0.00 { <b class="tip">{written(morning.tips, currency)}</b> }
    if not morning.in_a_stay { <span class="sr-only">" (in no stay)"</span> }
  </span>
}

// After the room's name, each day has two columns. A stay begins with an evening and ends with a
// morning, so a cleaning that's drawn in a morning lands on the bar of the stay that it counts for.
fn morning_line(day: Date) -> Int { day.weekday() * 2 }
fn evening_line(day: Date) -> Int { morning_line(day) + 1 }
