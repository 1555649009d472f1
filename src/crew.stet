// The crew list.
import fields
import server/backend { User }
import ./access
import ./state { State }

pub data CrewRow { key id: Text, name: Text }

pub CrewRow is fields.Fields

export query list(user: User, db: State) -> List<CrewRow> {
  access.sailors(db, access.viewer(db, user))
    .map((id, person) => CrewRow { id, name: person.profile.name })
}
