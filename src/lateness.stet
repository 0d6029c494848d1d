// The ticks that people made for themselves after the day was over, which is how someone would fish
// for tips. They're only for a supervisor's sheet.
import fields
import time { Date }
import ./account { Named }
import ./state { State }
import ./tip_cards { StayCard }

pub data LateTick { person_id: Text, name: Text, room: Text, day: Date }

pub LateTick is fields.Fields

// Returns the late ticks that stand in these stays.
pub fn ticks_in(db: State, stays: [StayCard]) -> List<LateTick> {
  var ticks = List<LateTick>()
  for card in stays {
    room = card.stay.room
    for stay_day in card.days {
      for person in stay_day.cleaners {
        if db.cleanings.get((room, stay_day.day, person.id))?.is_late == true {
          ticks.push(LateTick { person_id: person.id, name: person.name, room, day: stay_day.day })
        }
      }
    }
  }

  ticks
}
