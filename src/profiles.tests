import calls { Seen }
import test_tabs { css }
import server/scenarios
import ./firm { appoint, hand, level_of, mark_as_left, sail, the_manager, vouch }
import ./main { play }
import ./sample { sample_firm }

test "a profile has a sailor's level, progress, references and passages" with scenarios, test_tabs {
  play(() => {
    firm = sample_firm()
    tab = firm.yusuf.client.open_tab("/crew/{firm.lerato.id}")
    expect tab.texts(css(".facts > span")) == ["Watch leader", "2,710 nm logged", "Gqeberha"]
    expect tab.texts(css(".ladder small"))
      == ["Qualified", "Qualified", "One of two, from Thandi Mokoena", "Needs two references"]
    tab.click("References (2)")
    expect tab.texts(css(".reference h3 a:first-child")) == ["Thandi Mokoena", "Sipho Dlamini"]
    for button in ["Appoint", "Edit profile", "Vouch for Lerato Khumalo"] {
      expect not tab.is_visible(button)
    }

    tab.click("Written (1)")
    expect tab.texts(css(".reference h3")) == ["Lerato Khumalo vouches for Tom Fairweather"]
    tab.click("Passages (3)")
    expect tab.texts(css(".sailed small")) == [
      "Albatross · Feb 21, 2027 · 1,700 nm",
      "Dassie · Jan 14, 2027 · 290 nm",
      "Benguela · Sep 13, 2026 · 720 nm",
    ]
  })
}

test "a writer who is no longer qualified isn't shown as a backer" with scenarios, test_tabs {
  play(() => {
    (ann, bo) = (hand("Ann", :ocean_skipper), hand("Bo"))
    _ = vouch(ann, bo, sail([ann, bo]), :ocean_skipper)
    appoint(ann, :deckhand)
    expect bo.client.open_tab("/crew/{bo.id}").texts(css(".ladder .begun strong")) == ["Deckhand"]
  })
}

test "from a profile, a shipmate vouches and a manager appoints" with scenarios, test_tabs {
  play(() => {
    firm = sample_firm()
    tab = firm.lerato.client.open_tab("/crew/{firm.zanele.id}")
    tab.click("Vouch for Zanele Nkosi")
    expect tab.is_visible("Knysna to Hout Bay, aboard Dassie")
    tab.click("Deckhand")
    tab.type("What you saw", "Steady")
    tab.click("Save reference")
    expect level_of(firm.zanele) == :deckhand

    office = firm.manager.client.open_tab("/crew/{firm.yusuf.id}")
    office.click("Appoint")
    office.click("No appointment")
    expect office.texts(css("dialog .shifts strong"))
      == ["Yusuf Abrahams", "Sipho Dlamini", "Lerato Khumalo", "Tom Fairweather", "Zanele Nkosi"]
    office.click("End appointment")
    expect office.texts(css(".facts .level-tag")) == ["Unrated"]
  })
}

test "there's no profile for an unknown id" with scenarios, test_tabs {
  play(() => {
    expect hand("Ann").client
      .open_tab("/crew/nobody")
      .is_visible("There's no such sailor in the firm.")
  })
}

test "one writer is one backer, and a new reference comes from the latest passage" with scenarios {
  play(() => {
    (ann, bo) = (hand("Ann", :deckhand), hand("Bo"))
    passages = [1, 2, 3, 4].map(month => sail([ann, bo], month: month))
    for at in [0, 3] { _ = vouch(ann, bo, passages[at], :deckhand) }
    dossier = ann.client.send(Server.profiles.one(bo.id))
    expect dossier.ladder[0].backers.map(it => it.name) == ["Ann"]
    expect dossier.to_vouch_from?.id == passages[2]
  })
}

test "someone who has left keeps their profile and level, and is marked" with scenarios, test_tabs {
  play(() => {
    (ann, manager) = (hand("Ann", :deckhand), the_manager())
    mark_as_left(manager, ann.id)
    expect manager.client.open_tab("/crew/{ann.id}").texts(css(".facts > span"))
      == ["Deckhand", "0 nm logged", "Has left the firm"]
  })
}

test "on a phone, each of a profile's tabs is on the screen" with scenarios, test_tabs {
  play(() => {
    ann = hand("Ann")
    tab = ann.client.open_tab("/crew/{ann.id}")
    tab.resize(320, 700)
    boxes = tab.bounding_boxes(css("[role=tab]"))
    expect boxes.size == 5 and boxes.all(box => box.x >= 0.0 and box.x + box.width <= 320.0)
  })
}
