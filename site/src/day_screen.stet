// Where a cleaner ticks the rooms that they did. A supervisor can open anyone's.
import icons { Icon }
import locale
import router
import text_search
import time { Date }
import ../../share/calendar { sunday_of }
import ../../share/room_names { floor_of, floors_of }
import ../../src/account
import ../../src/cleanings { Cleaning }
import ../../src/workday { Door, Workday }
import ./dates { WeekPicker, short_day }
import ./found_tips { FoundTips }
import ./layout { Shell }
import ./person_picker { PersonPicker }
import ./until_shown { UntilShown, picked, picked_date }

view DayScreen(edit day: Date? = none, edit person: Text? = none) at "/day" in Shell {
  live me = await Server.account.me()
  live shown = await Server.workday.of(@day, @person)
  live title = if @shown.person.id == @me.id { "My rooms" } else { "{@shown.person.name}'s rooms" }
  live is_picked = @shown.day == (picked_date("day") else @shown.today)
    and @shown.person.id == (picked("person") else @me.id)

  fn go_back() {
    if @shown.day == @shown.today {
      router.replace("/day?person={@shown.person.id}")
    } else {
      router.replace("/day?day={@shown.day}&person={@shown.person.id}")
    }
  }

  <title>{@title}</title>
  <header>
    <hgroup><h1>{@title}</h1><p>{locale.date(@shown.day, :full)}</p></hgroup>
    if @me.is_supervisor {
      <PersonPicker chosen={@shown.person} on.pick={@person = value}/>
    }
    <WeekPicker
      week={@shown.day.monday()}
      today={@shown.today}
      on.pick={@day = value.map(monday => nearest_day(monday, @shown))}
    />
  </header>
  <DayStrip shown={@shown} on.pick={@day = if value == @shown.today { none } else { value }}/>
  <UntilShown is_picked={@is_picked} on.back={go_back()}>
    if @shown.day > @shown.today {
      <p class="empty">"This day hasn't come yet."</p>
    } else {
      // On a phone, the form for tips is below all the rooms.
      <a class="button narrow-only found-a-tip" href="#tips">
        <Icon name={icons.coins}/>"Found a tip?"
      </a>
      <div class="columns">
        <Doors shown={@shown}/>
        if not @shown.doors.is_empty() { <FoundTips shown={@shown}/> }
      </div>
    }
  </UntilShown>
}

// Going back a week from a Monday is nearly always to finish off Sunday.
fn nearest_day(monday: Date, shown: Workday) -> Date {
  if monday < shown.day { sunday_of(monday) } else { monday }
}

view DayStrip(shown: Workday, on.pick: Date) {
  <div class="days" role="group" aria-label="Day">
    for count in shown.week {
      <button
        class="plain"
        class.today={count.day == shown.today}
        aria-pressed={count.day == shown.day}
        aria-label="{short_day(count.day)}: {count.rooms_done.with_noun("room", "rooms")}"
        disabled={count.day > shown.today}
        on.click={on.pick(count.day)}
      >
        <small>{locale.date(count.day, :short_weekday)}</small>
        <b>"{count.day.day}"</b>
        <small class="count">
          if count.rooms_done > 0 {
            <Icon name={icons.check}/>
            "{count.rooms_done}"
          }
        </small>
      </button>
    }
  </div>
}

// With more rooms than this, scrolling to one takes longer than typing its number.
const many_rooms = 40

view Doors(shown: Workday) {
  var search = ""
  live matching = shown.doors.filter(door => text_search.contains(door.room, @search))

  <section class="wide stack">
    <hgroup>
      <h2>"Tap each room that was cleaned"</h2>
      <p>"Tap it again to take it back. A checkout counts double."</p>
    </hgroup>
    if shown.doors.any(door => door.is_locked) {
      <p class="alert">
        "A padlock means that the guest's week is closed. A supervisor can still put a mistake right."
      </p>
    }
    if shown.doors.size > many_rooms {
      <input type="search" aria-label="Find a room" placeholder="Find a room" value={edit @search}/>
    }
    if shown.doors.is_empty() {
      <p class="empty">"A supervisor has to add the hotel's rooms first."</p>
    } else if @matching.is_empty() {
      <p class="empty">"No room matches that."</p>
    }
    for floor in floors_of(@matching.map(door => door.room)) {
      <div class="floor">
        <h3>{floor}</h3>
        <div class="doors">
          for door in @matching if floor_of(door.room) == floor {
            cleaning = Cleaning { room: door.room, day: shown.day, cleaner: shown.person.id }
            <DoorButton door={door} cleaning={cleaning}/>
          }
        </div>
      </div>
    }
  </section>
}

table guest_label(guest: workday.Guest) -> Str {
  :nobody       => "No stay yet"
  :staying      => "Staying"
  :checking_out => "Checkout ×2"
}

table door_icon(is_locked: Bool, is_done: Bool) -> icons.Drawing {
  true  | _     => icons.lock
  false | true  => icons.circle_check
  false | false => icons.circle
}

view DoorButton(door: Door, cleaning: Cleaning) {
  // A tap shows at once, since a corridor's signal may be slow. It goes back if it's refused.
  live is_done = Server.cleanings.set_done.pending_for(cleaning)?.is_done else door.is_done

  <button
    class="plain door guest-{door.guest.name}"
    aria-label="Room {door.room}"
    aria-description={guest_label(door.guest)}
    aria-pressed={@is_done}
    disabled={door.is_locked}
    on.click={Server.cleanings.set_done(cleaning, not @is_done)}
  >
    <b>{door.room}</b>
    <Icon name={door_icon(door.is_locked, @is_done)} class="tick"/>
    <small class="guest">{guest_label(door.guest)}</small>
    if not door.also_done_by.is_empty() {
      <small class="others">
        if @is_done { "With " } else { "By " }
        {locale.list(door.also_done_by)}
      </small>
    }
  </button>
}
