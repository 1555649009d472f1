// Sailors pick their shipmates by name, so two people with the same one could be mistaken for each
// other.
import calls
import unicode
import ./rows { UserName }
import ./state { State }

// Two names are the same if they differ only in case, in the length of a gap, or in characters that
// the page doesn't show.
pub fn key(name: Str) -> Text {
  var shown = ""
  for char in name.chars {
    if not unicode.is_default_ignorable(char) { shown.push_char(char) }
  }

  unicode.name_key(unicode.words(shown).join(" "))
}

// Only call this for someone who may see the crew list, since a refusal gives a name away.
pub fn check_is_free(db: State, person_id: Str, name: Str) {
  taken = namesake(db, person_id, name) else return
  fail calls.invalid(
    "The firm already has someone called {taken}. An initial or a nickname would tell them apart.",
    field: "name",
  )
}

// The name that a manager starts with if the server's settings add them, and nobody can be asked.
pub fn for_new_manager(db: State, person_id: Str) -> UserName {
  var name: UserName = "Manager", number = 1
  while namesake(db, person_id, name) is not none {
    number += 1
    name = "Manager {number}"
  }

  name
}

// If someone else in the firm has this name, returns it as they spell it.
fn namesake(db: State, person_id: Str, name: Str) -> Text? {
  wanted = key(name)
  for id, other in db.people.all().to_map() {
    if id != person_id and other.status.is_listed and key(other.profile.name) == wanted {
      return other.profile.name
    }
  }

  none
}
