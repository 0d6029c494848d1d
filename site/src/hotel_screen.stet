// Where a supervisor keeps the list of rooms.
import icons { Icon }
import ../../share/room_names { floor_of, floors_of }
import ../../src/rooms
import ./layout { Field, Shell }

view HotelScreen() at "/hotel" in Shell {
  live names = await Server.rooms.list()

  <title>"Hotel"</title>
  <h1>"Hotel"</h1>
  <div class="columns">
    <section class="wide stack">
      <h2>"Rooms"</h2>
      <AddRoomsForm/>
      if @names.is_empty() { <p class="empty">"There are no rooms yet."</p> }
      for floor in floors_of(@names) {
        <h3>{floor}</h3>
        <ul class="room-list">
          for room in @names if floor_of(room) == floor { <RoomChip room={room}/> }
        </ul>
      }
    </section>
  </div>
}

view AddRoomsForm() {
  <form
    class="row inline-form"
    key={1}
    on.submit={
      await Server.rooms.add(form)
      form.reset()
    }
  >
    <Field label="Rooms to add" name="names" placeholder="101-112, 201-212, Loft" required/>
    <button class="primary">"Add rooms"</button>
  </form>
}

view RoomChip(room: Str) {
  <li>
    {room}
    <button
      class="ghost icon small"
      aria-label="Remove room {room}"
      on.click={await Server.rooms.remove(room)}
    >
      <Icon name={icons.x}/>
    </button>
  </li>
}
