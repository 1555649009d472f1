import calls { Edit, Seen }
import server/scenarios { start }
import ./account { joined, signed_in }
import ./crew
import ./firm { hand, the_manager }
import ./main { play }
import ./people
import ./rows { Profile }

test "nobody comes into the firm, or is renamed, under another sailor's name" with scenarios {
  play(() => {
    (_, bo, cy, manager) = (hand("Ann"), hand("Bo"), joined("Cy"), the_manager().client)
    taken = "already has someone called Ann"
    renaming = ["Bo", "Cy"].map(
      name => Server.account.edit_profile(Edit.of(Profile { name }, Profile { name: " ANN" }))
    )
    expect bo.client.send(renaming[0]) fails e and e.message.contains(taken)
    expect manager.send(Server.people.invite("ann", "other@example.com", :sailor)) fails e
      and e.message.contains(taken)

    // A newcomer can't learn who is in the firm by trying names, so it's the manager who is told.
    _ = cy.send(renaming[1])
    letting_in = Server.people.let_in(cy.send(Server.account.me()).id, Seen.of(:waiting))
    expect manager.send(letting_in) fails e and e.message.contains(taken)
  })
}

test "someone who was turned away isn't let in later under another sailor's name" with scenarios {
  play(() => {
    (newcomer, manager) = (joined("Ann"), the_manager().client)
    id = newcomer.send(Server.account.me()).id
    manager.send(Server.people.shut_out(id, Seen.of(:waiting)))
    _ = manager.send(Server.people.invite("Ann", "other@example.com", :sailor))
    expect manager.send(Server.people.let_in(id, Seen.of(:turned_away))) fails e
      and e.message.contains("already has someone called Ann")
  })
}

test "each manager that the settings add gets a name of their own" with scenarios {
  play(() => {
    for name in ["second", "third"] { start(["ADMIN_EMAIL={name}@example.com"]) }
    expect signed_in("third").send(Server.crew.list()).map(row => row.name).sorted()
      == ["Manager", "Manager 2", "Manager 3"]
  })
}

test "a space or a character that the page wouldn't show doesn't make a new name" with scenarios {
  play(() => {
    manager = the_manager().client
    _ = manager.send(Server.people.invite("Ann Smit", "ann@example.com", :sailor))
    for name in ["Ann  Smit", "Ann\tSmit", "Ann\u{a0}Smit", "Ann Smit\u{200b}", "An\u{ad}n Smit"] {
      expect manager.send(Server.people.invite(name, "other@example.com", :sailor)) fails e
        and e.message.contains("already has someone called Ann Smit")
    }

    _ = manager.send(Server.people.invite("Anns Mit", "other@example.com", :sailor))
  })
}

// Chromium draws the first four just as it draws "Ann Smit", and the last as nothing at all.
test "a sailor can't hide a character in a name, or spell one backward" with scenarios {
  play(() => {
    bo = hand("Bo")
    _ = the_manager().client.send(Server.people.invite("Ann Smit", "smit@example.com", :sailor))
    for name in [
      "Ann Smit\u{2800}",
      "Ann Smit\u{fffc}",
      "An\u{fff9}n Smit",
      "\u{202e}timS nnA",
      "\u{2800}",
    ] {
      renaming = Server.account.edit_profile(Edit.of(Profile { name: "Bo" }, Profile { name }))
      expect bo.client.send(renaming) fails e and e.kind is :invalid
    }
  })
}

// The rule and the refusals both go by `key`, so no proof would notice a slip in it.
test key {
  "Ann Smit"              => "ann smit"
  " ANN \t SMIT\n"        => "ann smit"
  "An\u{200b}n\u{a0}Smit" => "ann smit"
  "Anns Mit"              => "anns mit"
  "Ann Smit 2"            => "ann smit 2"
}

expect key("Andr\u{e9}") == key("ANDRE\u{301}") and key("Andr\u{e9}") != key("Andre")
