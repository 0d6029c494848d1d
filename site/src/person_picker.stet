// Lets a supervisor choose whose records a screen shows.
import ../../src/account { Named }
import ../../src/people

pub view PersonPicker(chosen: Named, on.pick: Text) {
  live team = Server.people.names()

  <select class="person-picker" aria-label="Person" value={chosen.id} on.change={on.pick(value)}>
    for person in @team else [chosen] { <option value={person.id}>{person.name}</option> }
  </select>
}
