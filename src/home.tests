import test_tabs { css }
import server/scenarios { wait }
import ./account { joined, play_with_newcomers }
import ./firm { appoint, confirm, hand, log_passage, the_manager, vouch, voyage }
import ./main { play }
import ./sample { sample_firm }

test "a sailor confirms a passage from home, and their shipmate is prompted to vouch"
    with scenarios, test_tabs {
  play(() => {
    firm = sample_firm()
    (zanele, anika) = (firm.zanele.client.open_tab("/"), firm.anika.client.open_tab("/"))
    expect anika.texts(css(".to-vouch a")) == ["Lerato Khumalo"]
    expect zanele.texts(css(".prompt h3")) == ["Were you on Cape Town to St Helena?"]
    expect zanele.texts(css(".ladder small"))[0] == "One of two, from Sipho Dlamini"
    zanele.click("I was aboard Albatross")
    expect zanele.count(css(".prompt")) == 0 and zanele.has_text(css("main"), "All's well.")

    anika.reload()
    expect anika.texts(css(".to-vouch a")) == ["Lerato Khumalo", "Zanele Nkosi"]
    anika.click("Vouch for Zanele Nkosi")
    anika.click("Deckhand")
    anika.type("What you saw", "Reliable")
    anika.click("Save reference")
    expect anika.texts(css(".to-vouch a")) == ["Lerato Khumalo"]
    expect anika.texts(css(".log p"))[0] == "Anika Joubert vouched for Zanele Nkosi as deckhand"
    zanele.reload()
    expect zanele.has_text(css("hgroup"), "Your level: Deckhand.")
  })
}

test "a half-written reference stays open when others raise that sailor first"
    with scenarios, test_tabs {
  play(() => {
    (ann, bo, cy, di) =
      (hand("Ann", :deckhand), hand("Bo", :deckhand), hand("Cy", :deckhand), hand("Di"))
    id = log_passage(ann, [bo, cy, di], voyage("2027-02-04", "2027-02-20"))
    for shipmate in [bo, cy, di] { confirm(shipmate, id) }
    tab = ann.client.open_tab("/")
    tab.click("Vouch for Di")
    tab.click("Deckhand")
    tab.type("What you saw", "Reliable")
    for writer in [bo, cy] { _ = vouch(writer, di, id, :deckhand) }
    wait(20s)

    expect tab.count(css(".to-vouch")) == 0 and tab.count(css("dialog")) == 1
    tab.click("Save reference")
    expect tab.texts(css(".log p"))[0] == "Ann vouched for Di as deckhand"
  })
}

test "a sailor who wasn't aboard says so, and comes off the passage" with scenarios, test_tabs {
  play(() => {
    (ann, bo) = (hand("Ann"), hand("Bo"))
    id = log_passage(ann, [bo], voyage("2027-01-04", "2027-01-20"))
    bo.client.open_tab("/").click("I wasn't aboard Petrel")
    expect ann.client.open_tab("/passages/{id}").texts(css(".crew a")) == ["Ann"]
  })
}

test "a junior shipmate is prompted for once, for 90 days after the latest passage" with scenarios {
  play(() => {
    (ann, bo, cy) = (hand("Ann", :deckhand), hand("Bo"), hand("Cy", :deckhand))
    ids = [voyage("2026-11-01", "2026-12-01"), voyage("2026-12-01", "2026-12-02")].map(
      it => log_passage(ann, [bo, cy], it)
    )
    for id in ids {
      for shipmate in [bo, cy] { confirm(shipmate, id) }
    }

    prompted = Server.home.agenda()
    expect ann.client.send(prompted).to_vouch_for.map(it => (it.sailor.id, it.passage.id))
      == [(bo.id, ids[1])]
    wait(24h)
    expect ann.client.send(prompted).to_vouch_for.size == 1
    wait(24h)
    expect ann.client.send(prompted).to_vouch_for.is_empty()
    _ = vouch(ann, bo, ids[1], :deckhand)
  })
}

test "only a manager is told of newcomers, and to make the first appointments"
    with scenarios, test_tabs {
  play_with_newcomers(() => {
    (ann, bo, _) = (hand("Ann", :deckhand), hand("Bo"), joined("Cy"))
    tab = the_manager().client.open_tab("/")
    expect tab.texts(css(".prompt h3"))
      == ["1 newcomer is waiting to be let in", "Appoint at least two senior sailors"]
    expect ann.client.open_tab("/").count(css(".prompt")) == 0
    appoint(bo, :deckhand)
    tab.reload()
    expect tab.texts(css(".prompt h3")) == ["1 newcomer is waiting to be let in"]
  })
}
