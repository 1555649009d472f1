// Sailors pick their shipmates by name, so two people with the same one could be mistaken for each
// other.
import calls
import unicode
import ./rows { UserName }
import ./state { State }

// Two names have the same key if they differ only in case, in the length of a gap, in the shape of
// an apostrophe, or in characters that the page doesn't show.
pub fn key(name: Str) -> Text {
  var shown = ""
  for char in name.chars {
    if char is '\u{2018}' | '\u{2019}' {
      shown.add("'")
    } else if not unicode.is_default_ignorable(char) {
      shown.push_char(char)
    }
  }

  unicode.name_key(unicode.words(shown).join(" "))
}

// Whether the page shows the name as it's spelled, so that its key says how it looks.
pub fn is_plain(name: Str) -> Bool {
  not key(name).is_empty() and name.chars.all(char => is_plain_char(char))
}

fn is_plain_char(char: Char) -> Bool {
  match char {
    // Spaces that a keyboard gives.
    '\t' | '\u{a0}' | '\u{3000}' => true

    // Some scripts need these joiners and variation selectors, and `key` leaves them out.
    '\u{200c}' | '\u{200d}' | '\u{fe00}'..='\u{fe0f}' | '\u{e0100}'..='\u{e01ef}' => true

    // Unicode counts these as printable, but they're drawn as blanks.
    '\u{2800}' | '\u{303f}' | '\u{fffc}' | '\u{13441}' | '\u{13442}' | '\u{16fe4}' | '\u{1d159}' =>
      false
    else => unicode.is_printable(char) and not unicode.is_default_ignorable(char)
  }
}

pub fn check_is_plain(name: Str) {
  claim succeeds == is_plain(name)

  if not is_plain(name) {
    fail calls.invalid(
      "That name has a hidden character in it. It has to be typed afresh, and not pasted.",
      field: "name",
    )
  }
}

// Only call this for someone who may see the crew list, since a refusal gives a name away.
pub fn check_is_free(db: State, person_id: Str, name: Str) {
  claim succeeds == (is_free(db, person_id, name) and is_plain(name))

  taken = namesake(db, person_id, name) else return check_is_plain(name)
  fail calls.invalid(
    "The firm already has someone called {taken}. An initial or a nickname would tell them apart.",
    field: "name",
  )
}

// The name that a manager starts with if the server's settings add them, and nobody can be asked.
pub fn for_new_manager(db: State, person_id: Str) -> UserName {
  claim is_free(db, person_id, result) and is_plain(result)

  var name: UserName = "Manager", number = 1
  while namesake(db, person_id, name) is not none {
    number += 1
    name = "Manager {number}"
  }

  if not is_plain(name) { panic("a word and a number make a plain name") }
  name
}

// If someone else in the firm has this name, returns it as they spell it.
fn namesake(db: State, person_id: Str, name: Str) -> Text? {
  claim (result is none) == is_free(db, person_id, name)

  wanted = key(name)
  for id, other in db.people.all().to_map() {
    if id != person_id and other.status.is_listed and key(other.profile.name) == wanted {
      return other.profile.name
    }
  }

  none
}

pub spec fn is_free(db: State, person_id: Text, name: Text) -> Bool {
  every id, other in db.people.contents() {
    if id != person_id and other.status.is_listed { key(other.profile.name) != key(name) }
  }
}
