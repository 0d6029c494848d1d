// The ticks and take-backs that people made for themselves after the day was over, which is how
// someone would fish for tips. They're only for a supervisor's sheet.
import fields
import time { Date }
import unicode
import ../share/calendar { Week }
import ./account { Named }
import ./state { State }
import ./tip_cards { StayCard }

pub data LateTick { person_id: Text, name: Text, room: Text, day: Date }

pub LateTick is fields.Fields

pub data TakeBacks { person: Named, count: Int }

// Returns the late ticks that stand in these stays.
pub fn ticks_in(db: State, stays: [StayCard]) -> List<LateTick> {
  var ticks = List<LateTick>()
  for card in stays {
    room = card.stay.room
    for stay_day in card.days {
      for person in stay_day.cleaners {
        if db.cleanings.get((room, stay_day.day, person.id))?.is_late == true {
          ticks.push(LateTick { person_id: person.id, name: person.name, room, day: stay_day.day })
        }
      }
    }
  }

  ticks
}

// Returns how many of this week's ticks each person took back late, for those who took back any.
pub fn take_backs_in(db: State, week: Week) -> List<TakeBacks> {
  db.names.all()
    .keys()
    .map(id => TakeBacks {
      person: Named(db, id),
      count: db.late_take_backs.count_by(it => it.week, (week, id)),
    })
    .filter(it => it.count > 0)
    .sorted_by(it => unicode.lower(it.person.name))
}
