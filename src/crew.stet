// The crew list.
import fields
import time
import unicode
import server/backend { User }
import ../share/level { Level }
import ./access
import ./levels
import ./roll { Roll, Sailor }
import ./sea_time
import ./state { State }

// `is_appointed` says that their level is an appointment, and wasn't earned by references.
pub data CrewRow {
  key id: Text,
  name: Text,
  home_port: Text,
  level: Level?,
  is_appointed: Bool,
  miles: Int,
  passages: Int,
  last_arrived: time.Date?,
  has_left: Bool,
}

pub CrewRow is fields.Fields

export query list(user: User, db: State) -> List<CrewRow> {
  claim if succeeds {
    every row in result { row.level == levels.level_of(db, row.id) }
  }

  viewer = access.viewer(db, user)
  roll = Roll(db, viewer)
  roll.people.map((id, person) => {
    sailed = sea_time.sailed(db, viewer, id)
    CrewRow {
      id,
      name: person.profile.name,
      home_port: person.profile.home_port,
      level: roll.level(id),
      is_appointed: roll.awards.get(id)?.basis is some(:appointed),
      miles: sea_time.miles(sailed),
      passages: sailed.size,
      last_arrived: sailed.first()?.voyage.arrived,
      has_left: person.status is :left,
    }
  })
}

// Those whom the user could appoint or name on a passage.
export query others(user: User, db: State) -> List<Sailor> {
  roll = Roll(db, access.viewer(db, user))
  ids = roll.people.keys().filter(id => id != user.id and access.is_in_firm(db, id))
  ids.map(id => roll.sailor(id)).sorted_by(sailor => unicode.name_key(sailor.name))
}
