// The crew list.
import fields
import server/backend { User }
import ../share/level { Level }
import ./access
import ./roll { Roll }
import ./state { State }

pub data CrewRow { key id: Text, name: Text, level: Level? }

pub CrewRow is fields.Fields

export query list(user: User, db: State) -> List<CrewRow> {
  roll = Roll(db, access.viewer(db, user))
  roll.people.map((id, person) => CrewRow { id, name: person.profile.name, level: roll.level(id) })
}
