// Who may see and do what. Queries and mutations get their rows from these functions, and don't
// test the caller themselves.
import server/backend { User }
import ./roles
import ./rows { Person }
import ./state { State }

// A caller who belongs to the firm. Only this module can make one.
pub check Viewer { pub readonly id: Text, pub readonly is_manager: Bool }

pub fn viewer(user: User) -> Viewer {
  Viewer { id: user.id, is_manager: roles.with_rank(user.role) is :manager }
}

// ## People

pub fn own_row(db: State, user: User) -> Person {
  db.people.get(user.id) else panic("every account is made with a row")
}

// Everyone in the firm, by id.
pub fn sailors(db: State, _viewer: Viewer) -> Map<Text, Person> { db.people.all().to_map() }
