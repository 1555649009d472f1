// Who may see and do what. Queries and mutations get their rows from these functions, and don't
// test the caller themselves.
import calls
import server/backend { Staff, User }
import ./roles
import ./rows { Appointment, Person }
import ./state { State }

// A caller who belongs to the firm. Only this module can make one.
pub check Viewer { pub readonly id: Text, pub readonly is_manager: Bool }

pub fn viewer(db: State, user: User) -> Viewer {
  claim succeeds == (db.people.row(user.id)?.status == :active)
  claim if succeeds { result.id == user.id }

  if db.people.get(user.id)?.status != :active {
    fail calls.forbidden("You've joined. The manager has yet to let you in.").with_code("waiting")
  }

  Viewer { id: user.id, is_manager: is_manager(user) }
}

// Only someone who has been let in is ever made a manager.
pub fn manager(staff: Staff) -> Viewer { Viewer { id: staff.id, is_manager: true } }

pub fn is_manager(user: User) -> Bool { roles.with_rank(user.role) is :manager }

// ## People

// This is all that someone may see while they wait to be let in.
pub fn own_row(db: State, user: User) -> Person {
  db.people.get(user.id) else fail calls.not_found()
}

// Everyone who is in the firm or has been, by id.
pub fn sailors(db: State, _viewer: Viewer) -> Map<Text, Person> {
  var everyone = db.people.all().to_map()
  everyone.retain((_, person) => person.status.is_listed)
  everyone
}

pub fn sailor(db: State, _viewer: Viewer, id: Str) -> Person {
  if db.people.get(id) is some(person) and person.status.is_listed { return person }
  fail calls.not_found("There's no such sailor in the firm.")
}

// Managers can also see those who haven't been let in.
pub fn anyone(db: State, _manager: Staff, id: Str) -> Person {
  db.people.get(id) else fail calls.not_found("That account has been deleted.")
}

// ## Appointments

// By sailor.
pub fn appointments(db: State, _viewer: Viewer) -> Map<Text, Appointment> {
  db.appointments.all().to_map()
}

pub fn may_appoint(viewer: Viewer, sailor_id: Str) -> Bool {
  viewer.is_manager and viewer.id != sailor_id
}
