// The crew list.
import fields
import unicode
import server/backend { User }
import ../share/level { Level }
import ./access
import ./roll { Roll, Sailor }
import ./state { State }

pub data CrewRow { key id: Text, name: Text, level: Level? }

pub CrewRow is fields.Fields

export query list(user: User, db: State) -> List<CrewRow> {
  roll = Roll(db, access.viewer(db, user))
  roll.people.map((id, person) => CrewRow { id, name: person.profile.name, level: roll.level(id) })
}

// Those whom the user could appoint or name on a passage.
export query others(user: User, db: State) -> List<Sailor> {
  roll = Roll(db, access.viewer(db, user))
  ids = roll.people.keys().filter(id => id != user.id and roll.people.get(id)?.status == :active)
  ids.map(id => roll.sailor(id)).sorted_by(sailor => unicode.name_key(sailor.name))
}
