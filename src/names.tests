import calls { Edit, Seen }
import server/backend
import server/scenarios { anonymous, start }
import ./account { joined, play_with_newcomers, signed_in }
import ./crew
import ./firm { hand, invite, let_in, newcomer, set_profile, the_manager, turn_away, up_to_date }
import ./main { play }
import ./rows { Person, Profile }
import ./rules

test "nobody comes into the firm, or is renamed, under another sailor's name" with scenarios {
  play_with_newcomers(() => {
    (_, bo, cy, manager) = (hand("Ann"), hand("Bo"), newcomer("Cy"), the_manager())
    taken = "already has someone called Ann"
    expect set_profile(bo, Profile { name: " ANN" }) fails e and e.message.contains(taken)
    expect invite(manager, "ann", "other@example.com") fails e and e.message.contains(taken)

    // A newcomer can't learn who is in the firm by trying names, so it's the manager who is told.
    set_profile(cy, Profile { name: " ANN" })
    expect let_in(manager, cy.id) fails e and e.message.contains(taken)
  })
}

test "someone who was turned away isn't let in later under another sailor's name" with scenarios {
  play_with_newcomers(() => {
    (id, manager) = (newcomer("Ann").id, the_manager())
    turn_away(manager, id)
    _ = invite(manager, "Ann", "other@example.com")
    expect let_in(manager, id) fails e and e.message.contains("already has someone called Ann")
  })
}

test "each manager that the settings add gets a name of their own" with scenarios {
  play(() => {
    for name in ["second", "third"] { start(["ADMIN_EMAIL={name}@example.com"]) }
    expect signed_in("third").send(Server.crew.list()).map(row => row.name).sorted()
      == ["Manager", "Manager 2", "Manager 3"]
  })
}

test "a space or a character that the page wouldn't show doesn't make a new name" with scenarios {
  play(() => {
    manager = the_manager()
    _ = invite(manager, "Ann Smit", "ann@example.com")
    for name in ["Ann  Smit", "Ann\tSmit", "Ann\u{a0}Smit", "Ann Smit\u{200b}", "An\u{ad}n Smit"] {
      expect invite(manager, name, "other@example.com") fails e
        and e.message.contains("already has someone called Ann Smit")
    }

    _ = invite(manager, "Anns Mit", "other@example.com")
  })
}

// Chromium draws the first four just as it draws "Ann Smit", and the last as nothing at all.
test "a sailor can't hide a character in a name, or spell one backward" with scenarios {
  play(() => {
    bo = hand("Bo")
    _ = invite(the_manager(), "Ann Smit", "smit@example.com")
    for name in [
      "Ann Smit\u{2800}",
      "Ann Smit\u{fffc}",
      "An\u{fff9}n Smit",
      "\u{202e}timS nnA",
      "\u{2800}",
    ] {
      expect set_profile(bo, Profile { name }) fails e and e.kind is :invalid
    }
  })
}

test "a newcomer is told of a hidden character, since only they can mend it" with scenarios {
  play_with_newcomers(() => {
    name = "Cy\u{2800}"
    joining = Server.account.join(name, "cy@example.com", "a-password", none)
    expect anonymous().send(joining) fails e and e.message.contains("hidden character")
    expect set_profile(newcomer("Cy"), Profile { name }) fails e
      and e.message.contains("hidden character")
  })
}

test "a phone's apostrophe doesn't make a new name" with scenarios {
  play(() => {
    (tom, bo, manager) = (hand("Tom"), hand("Bo"), the_manager())
    taken = "already has someone called Tom O'Brien"
    set_profile(tom, Profile { name: "Tom O'Brien" })
    expect invite(manager, "Tom O\u{2019}Brien", "other@example.com") fails e
      and e.message.contains(taken)
    expect set_profile(bo, Profile { name: "Tom O\u{2018}Brien" }) fails e
      and e.message.contains(taken)
    set_profile(bo, Profile { name: "Tom OBrien" })
    set_profile(tom, Profile { name: "Tom O\u{2019}Brien" })
    expect manager.client.send(Server.crew.list()).map(row => row.name)
      == ["Manager", "Tom O\u{2019}Brien", "Tom OBrien"]
  })
}

test "two people who were saved with different apostrophes can each still edit their home port" {
  var db = State {}
  db.people.insert("straight", Person("Tom O'Brien", :active))
  db.people.insert("curly", Person("Tom O\u{2019}Brien", :active))
  (before, user) = (copy db, backend.fake_user(each("straight", "curly")))
  was = account.me(user, db).profile
  moved = Profile { ..was, home_port: "Durban" }
  expect account.edit_profile(user, edit db, up_to_date(), Edit.of(was, moved)) == moved
  expect rules.only_free_names(before, db)
}

fn is_allowed_beside_ann(name: Str) -> Bool {
  var db = State {}
  db.people.insert("ann", Person("Ann Smit", :active))
  check_is_free(db, "bo", name) catch _ { return false }
  true
}

// Unicode's ranges for unassigned and private characters are huge, so this takes each one's ends.
fn chars_with(property: Str) -> List<Char> {
  ranges = unicode.property_ranges(property) else panic("there's no property {property}")
  ranges.chunks(2).list().flat_map(range => {
    (first, last) = (range[0], range[1])
    codes = if last - first < 300 {
      List.filled_by(last - first + 1, i => first + i)
    } else {
      [first, last]
    }

    codes.map(code => Char(u32(code)))
  })
}

// These leave no mark of their own, or one that depends on the font.
fn unseen_chars() -> List<Char> {
  ["Cc", "Cf", "Co", "Cn", "Z", "Default_Ignorable_Code_Point"].flat_map(it => chars_with(it))
    + "\u{2800}\u{303f}\u{fffc}\u{13441}\u{13442}\u{16fe4}\u{1d159}".chars.list()
}

test "no unseen character makes a taken name free, or makes a name by itself" {
  let_through = unseen_chars().filter(
    char => ["{char}Ann Smit", "Ann {char}Smit", "Ann Smit{char}", "{char}"].any(
      name => is_allowed_beside_ann(name)
    )
  )
  expect let_through.size == 0
}

test "no character that reorders text, or fills a gap, makes a taken name free" {
  for char in chars_with("Bidi_Control") { expect not is_allowed_beside_ann("{char}timS nnA") }
  for char in "\u{115f}\u{1160}\u{2800}\u{3164}\u{ffa0}".chars {
    expect not is_allowed_beside_ann("Ann{char}Smit")
  }

  // A hair space is about a pixel wide.
  expect not is_allowed_beside_ann("A\u{200a}nn Smit")
}

test "real names are allowed, in any script" {
  expect is_allowed_beside_ann(
    each(
      "Zo\u{eb} O\u{2019}Neil-van der Merwe (Jr.)",
      "Andre\u{301}\u{a0}du Toit",
      "\u{1c3}Xam \u{2260}Khomani",
      "\u{639}\u{644}\u{6cc}\u{200c}\u{631}\u{636}\u{627}",
      "\u{845b}\u{e0100}\u{57ce}\u{3000}\u{82b1}",
      "Bo \u{26f5}\u{fe0f}",
    )
  )
}

// The rule and the refusals both go by `key`, so no proof would notice a slip in it.
test key {
  "Ann Smit"              => "ann smit"
  " ANN \t SMIT\n"        => "ann smit"
  "An\u{200b}n\u{a0}Smit" => "ann smit"
  "Anns Mit"              => "anns mit"
  "Ann Smit 2"            => "ann smit 2"
}

expect key("Andr\u{e9}") == key("ANDRE\u{301}") and key("Andr\u{e9}") != key("Andre")

table Apostrophe | text: Str {
  straight       | "'"
  opening        | "\u{2018}"
  closing        | "\u{2019}"
}

test "wherever a name has apostrophes, their shapes make no difference, but leaving one out does" (
  parts: List<(Text, Apostrophe, Apostrophe)>,
  ending: Text,
  extra: Apostrophe,
) {
  one = parts.map(part => "{part.0}{part.1.text}").join("")
  other = parts.map(part => "{part.0}{part.2.text}").join("")
  expect key("{one}{ending}") == key("{other}{ending}")
  expect key("{one}{ending}") != key("{other}{extra.text}{ending}")
}
