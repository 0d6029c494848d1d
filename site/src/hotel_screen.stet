// Where a supervisor keeps the list of rooms, and an admin sets the hotel's details.
import editing { Draft }
import icons { Icon }
import widgets/toasts
import ../../share/money { Currency }
import ../../share/room_names { floor_of, floors_of }
import ../../src/account
import ../../src/hotel { Details }
import ../../src/rooms
import ./layout { Field, Shell }

view HotelScreen() at "/hotel" in Shell {
  live me = await Server.account.me()
  live details = await Server.hotel.details()
  live time_zones = await Server.hotel.time_zones()
  live names = await Server.rooms.list()

  <title>"Hotel"</title>
  <h1>{@details.name}</h1>
  <div class="columns">
    <section class="wide stack">
      <h2>"Rooms"</h2>
      <AddRoomsForm/>
      if @names.is_empty() { <p class="empty">"There are no rooms yet."</p> }
      for floor in floors_of(@names) {
        <h3>{floor}</h3>
        <ul class="room-list">
          for room in @names if floor_of(room) == floor { <RoomChip room={room}/> }
        </ul>
      }
    </section>
    if @me.is_admin {
      <section class="stack">
        <h2>"Details"</h2>
        <DetailsForm details={@details} time_zones={@time_zones}/>
      </section>
    }
  </div>
}

view AddRoomsForm() {
  <form
    class="row inline-form"
    key={1}
    on.submit={
      await Server.rooms.add(form)
      form.reset()
    }
  >
    <Field label="Rooms to add" name="names" placeholder="101-112, 201-212, Loft" required/>
    <button class="primary">"Add rooms"</button>
  </form>
}

view RoomChip(room: Str) {
  <li>
    {room}
    <button
      class="ghost icon small"
      aria-label="Remove room {room}"
      on.click={await Server.rooms.remove(room)}
    >
      <Icon name={icons.x}/>
    </button>
  </li>
}

view DetailsForm(details: Details, time_zones: List<Text>) {
  var draft = Draft.of(details)

  <form
    class="card"
    edits={edit @draft}
    key={1}
    on.submit={
      await Server.hotel.update(form)
      toasts.show("The hotel's details are saved.", kind: :success)
    }
  >
    <Field label="Hotel's name" value={edit @draft.name} required/>
    <label>
      "Currency"
      <select value={edit @draft.currency}>
        for currency in Currency.all { <option value={currency.name}>{currency.label}</option> }
      </select>
    </label>
    <label>
      "Time zone"
      <select value={edit @draft.time_zone}>
        for zone in time_zones { <option value={zone}>{zone.replace("_", " ")}</option> }
      </select>
    </label>
    <p class="muted">"A day ends at midnight in this time zone, and a week on Sunday night."</p>
    <button>"Save"</button>
  </form>
}
