// Sailors pick their shipmates by name, so two people with the same one could be mistaken for each
// other.
import calls
import unicode
import ./state { State }

// Only call this for someone who may see the crew list, since a refusal gives a name away.
pub fn check_is_free(db: State, person_id: Str, name: Str) {
  wanted = unicode.name_key(name)
  for row in db.people.all() {
    other = row.value()
    if row.key() != person_id
        and other.status.is_listed
        and unicode.name_key(other.profile.name) == wanted {
      fail calls.invalid(
        "The firm already has someone called {other.profile.name}. An initial or a nickname would tell them apart.",
        field: "name",
      )
    }
  }
}
