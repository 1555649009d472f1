import test_tabs { css }
import server/scenarios { wait }
import ./account { joined, play_with_newcomers }
import ./firm {
  appoint, hand, let_in, log_passage, mark_as_left, sail_on, the_manager, vouch, voyage,
}
import ./fleet { crewed_petrel, plan_job, run_of }
import ./main { play }
import ./presses { press_vouch }
import ./sample { sample_firm }

test "a sailor confirms a passage from home, and their shipmate is prompted to vouch"
    with scenarios, test_tabs {
  play(() => {
    firm = sample_firm()
    (zanele, anika) = (firm.zanele.client.open_tab("/"), firm.anika.client.open_tab("/"))
    expect anika.texts(css(".to-vouch a")) == ["Lerato Khumalo"]
    expect zanele.texts(css(".prompt h3")) == ["Were you on Cape Town to St Helena?"]
    expect zanele.texts(css(".ladder small"))[0] == "One of two, from Sipho Dlamini"
    zanele.click("I was aboard Albatross")
    expect zanele.count(css(".prompt")) == 0 and zanele.has_text(css("main"), "All's well.")

    anika.reload()
    expect anika.texts(css(".to-vouch a")) == ["Lerato Khumalo", "Zanele Nkosi"]
    anika.click("Vouch for Zanele Nkosi")
    anika.click("Deckhand")
    anika.type("What you saw", "Reliable")
    anika.click("Save reference")
    expect anika.texts(css(".to-vouch a")) == ["Lerato Khumalo"]
    expect anika.texts(css(".log p"))[0] == "Anika Joubert vouched for Zanele Nkosi as deckhand"
    zanele.reload()
    expect zanele.has_text(css("hgroup"), "Your level: Deckhand.")
  })
}

test "a half-written reference stays open when others raise that sailor first"
    with scenarios, test_tabs {
  play(() => {
    (ann, bo, cy, di) =
      (hand("Ann", :deckhand), hand("Bo", :deckhand), hand("Cy", :deckhand), hand("Di"))
    id = sail_on([ann, bo, cy, di], voyage("2027-02-04", "2027-02-20"))
    tab = ann.client.open_tab("/")
    tab.click("Vouch for Di")
    tab.click("Deckhand")
    tab.type("What you saw", "Reliable")
    for writer in [bo, cy] { _ = vouch(writer, di, id, :deckhand) }
    wait(20s)

    expect tab.count(css(".to-vouch")) == 0 and tab.count(css("dialog")) == 1
    tab.click("Save reference")
    expect tab.texts(css(".log p"))[0] == "Ann vouched for Di as deckhand"
  })
}

test "a sailor who wasn't aboard says so, and comes off the passage" with scenarios, test_tabs {
  play(() => {
    (ann, bo) = (hand("Ann"), hand("Bo"))
    id = log_passage(ann, [bo], voyage("2027-01-04", "2027-01-20"))
    bo.client.open_tab("/").click("I wasn't aboard Petrel")
    expect ann.client.open_tab("/passages/{id}").texts(css(".crew a")) == ["Ann"]
  })
}

test "a junior shipmate is prompted for once, for 90 days after the latest passage" with scenarios {
  play(() => {
    (ann, bo, cy) = (hand("Ann", :deckhand), hand("Bo"), hand("Cy", :deckhand))
    ids = [voyage("2026-11-01", "2026-12-01"), voyage("2026-12-01", "2026-12-02")].map(
      it => sail_on([ann, bo, cy], it)
    )

    prompted = Server.home.agenda()
    expect ann.client.send(prompted).to_vouch_for.map(it => (it.sailor.id, it.passage.id))
      == [(bo.id, ids[1])]
    wait(24h)
    expect ann.client.send(prompted).to_vouch_for.size == 1
    wait(24h)
    expect ann.client.send(prompted).to_vouch_for.is_empty()
    _ = vouch(ann, bo, ids[1], :deckhand)
  })
}

test "a shipmate who has left is still prompted for, and can earn a level"
    with scenarios, test_tabs {
  play(() => {
    firm = sample_firm()
    mark_as_left(firm.manager, firm.zanele.id)
    tab = firm.lerato.client.open_tab("/")
    press_vouch(tab, "Zanele Nkosi", "Steady")
    tab.visit("/crew/{firm.zanele.id}")
    expect tab.texts(css(".facts > span"))
      == ["Deckhand", "290 nm logged", "Cape Town", "Has left the firm"]
  })
}

test "only a manager is told of newcomers, and to make the first appointments"
    with scenarios, test_tabs {
  play_with_newcomers(() => {
    (ann, bo, _) = (hand("Ann", :deckhand), hand("Bo"), joined("Cy"))
    tab = the_manager().client.open_tab("/")
    expect tab.texts(css(".prompt h3"))
      == ["1 newcomer is waiting to be let in", "Appoint at least two senior sailors"]
    expect ann.client.open_tab("/").count(css(".prompt")) == 0
    appoint(bo, :deckhand)
    tab.reload()
    expect tab.texts(css(".prompt h3")) == ["1 newcomer is waiting to be let in"]
  })
}

// ## Deliveries

test "a sailor accepts offers on home, sees their open deliveries, and gives one up"
    with scenarios, test_tabs {
  play(() => {
    (manager, ann) = (the_manager(), hand("Ann", :ocean_skipper))
    jobs = [
      run_of("Skua", "04-01", "04-08"), run_of("Dassie", "03-10", "03-12"),
      run_of("Benguela", "04-07", "04-09"), run_of("Petrel", "05-01", "05-09"),
    ].map(it => plan_job(manager, it))
    for job in jobs { job.offer(0, ann.id) }
    tab = ann.client.open_tab("/")
    expect tab.texts(css(".offer a")) == ["Dassie", "Skua", "Benguela", "Petrel"]
    expect tab.texts(css(".offer p"))[..2] == [
      "Cape Town to St Helena · Mar 10, 2027 to Mar 12, 2027 · 1,700 nm",
      "Skipper · needs coastal skipper",
    ]
    expect tab.count(css(".bookings")) == 0 and not tab.has_text(css("main"), "All's well.")
    for yacht in ["Skua", "Dassie", "Petrel", "Benguela"] {
      tab.click("Accept the place on {yacht}")
    }

    expect tab.screen().contains("You are booked on Skua then")
    jobs[3].cancel()
    tab.click("Decline the place on Benguela")
    expect tab.texts(css(".bookings :is(a, .status)")) == ["Dassie", "Ready", "Skua", "Ready"]
    expect tab.count(css(".offer")) == 0

    tab.click("Skua")
    tab.click("Give up place")
    tab.click("Give it up")
    expect tab.texts(css("main .status")) == ["Needs crew"]
  })
}

test "an Accept of dates that have changed is refused, whether or not the screen has caught up"
    with scenarios, test_tabs {
  play(() => {
    (manager, tom) = (the_manager(), hand("Tom", :deckhand))
    job = plan_job(manager, run_of("Kelp Gull", "04-01", "04-08"), [:coastal_skipper, :deckhand])
    job.offer(1, tom.id)
    tab = tom.client.open_tab("/")
    job.change(run_of("Kelp Gull", "04-01", "04-09"))
    has_caught_up = each(false, true)
    if has_caught_up { wait(20s) }
    expect tab.has_text(css(".offer"), "Apr 9") == has_caught_up
    tab.click("Accept the place on Kelp Gull")
    expect job.holders() == [:nobody, :offered(tom.id)] and tab.screen().contains("changed")
    expect tab.has_text(css(".offer"), "Apr 1, 2027 to Apr 9, 2027")
    tab.click("Decline the place on Kelp Gull")
    expect job.holders() == [:nobody, :nobody]
  })
}

test "every manager's home lists the deliveries at risk, and no sailor's does"
    with scenarios, test_tabs {
  play(() => {
    firm = sample_firm()
    (job, meg) = (crewed_petrel(firm), hand("Meg", role: :manager))
    _ = plan_job(firm.manager, run_of("Skua", "04-01", "04-08"))
    mark_as_left(firm.manager, firm.zanele.id)
    expect firm.anika.client.open_tab("/").count(css(".at-risk")) == 0
    tab = each(copy meg, copy firm.manager).client.open_tab("/")
    expect tab.texts(css(".at-risk :is(h3, li)"))
      == ["Petrel is at risk", "Zanele Nkosi has left the firm."]
    expect not tab.has_text(css("main"), "All's well.")
    if each(false, true) { job.cancel() } else { let_in(firm.manager, firm.zanele.id) }
    tab.reload()
    expect tab.count(css(".at-risk")) == 0
  })
}
