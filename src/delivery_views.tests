import test_tabs { css }
import server/scenarios { checkpoint, wait }
import ./crew
import ./firm { appoint, hand, invite, mark_as_left, the_manager }
import ./fleet { crewed_petrel, Job, listed_yachts, petrel, plan_job, run_of }
import ./logbook
import ./main { play, restart }
import ./presses { press_delete_invitation, type_voyage }
import ./sample { sample_firm }

test "a manager plans a delivery, and keeps the form through a refusal and a reload"
    with scenarios, test_tabs {
  play(() => {
    tab = the_manager().client.open_tab("/deliveries")
    expect tab.is_visible("No delivery has been planned yet.")
    tab.click("Plan a delivery")
    type_voyage(tab, run_of("Petrel", "02-28", "03-24"), is_planned: true)
    expect tab.texts(css("option")) == ["Coastal skipper", "Ocean skipper"]
    expect tab.is_disabled("Remove the last")
    for _ in 0..7 { tab.click("Add a place") }
    expect tab.is_disabled("Add a place")
    for _ in 0..5 { tab.click("Remove the last") }
    tab.type("Skipper", "Ocean skipper")
    tab.type("Place 2", "Watch leader")
    tab.click("Plan delivery")
    expect tab.texts(css(".pairs .field-error")) == ["A new delivery departs today or later."]

    tab.type("Departs", "2027-03-10")
    tab.reload()
    tab.click("Plan delivery")
    expect tab.texts(css("h1, .facts > span")) == ["Petrel", "Needs crew", "Cape Town to St Helena"]
    expect tab.texts(css(".stats dd")) == ["Mar 10, 2027", "Mar 24, 2027", "1,700"]
    expect tab.texts(css(".places small")) == [
      "Skipper · needs ocean skipper",
      "Place 2 · needs watch leader",
      "Place 3 · needs no level",
    ]
    tab.visit("/plan-delivery")
    expect tab.value("Yacht") == "" and tab.count(css("select")) == 1
  })
}

test "a sailor reads the deliveries, open ones first, and sees who puts one at risk"
    with scenarios, test_tabs {
  play(() => {
    firm = sample_firm()
    plan_job(firm.manager, run_of("Benguela", "03-02", "03-04")).cancel()
    plan_job(firm.manager, run_of("Skua", "04-01", "04-08")).book(0, firm.pieter)
    _ = crewed_petrel(firm)
    plan_job(firm.manager, run_of("Dassie", "03-05", "05-01")).offer(0, firm.thandi.id)
    appoint(firm.yusuf, none)
    mark_as_left(firm.manager, firm.zanele.id)

    tab = firm.tom.client.open_tab("/deliveries")
    expect tab.texts(css("tbody a")) == ["Dassie", "Petrel", "Skua", "Benguela"]
    expect tab.texts(css("tbody .status")) == ["Needs crew", "At risk", "Ready", "Canceled"]
    expect tab.texts(css("tbody td:nth-child(2)"))[0] == "Mar 5, 2027 to May 1, 2027"
    expect tab.texts(css("tbody td:nth-child(3)"))
      == ["", "Anika Joubert, Lerato Khumalo, Zanele Nkosi", "Pieter van Wyk", ""]
    expect not tab.is_visible("Plan a delivery")
    tab.click("Petrel")
    expect tab.texts(css(".risks li")) == [
      "Lerato Khumalo is no longer qualified as watch leader.",
      "Zanele Nkosi has left the firm.",
    ]
    expect tab.texts(css(".places a")) == ["Anika Joubert", "Lerato Khumalo", "Zanele Nkosi"]
    expect tab.count(css("main button")) == 0
    tab.visit("/plan-delivery")
    expect tab.count(css("main form")) == 0
  })
}

test "a manager offers, empties and alters places, changes the details and cancels"
    with scenarios, test_tabs {
  play(() => {
    firm = sample_firm()
    job = plan_job(firm.manager, petrel(), [:ocean_skipper, :watch_leader])
    tab = firm.manager.client.open_tab("/deliveries/{job.id}")
    tab.click("Offer place 2")
    expect tab.texts(css(".eligible div > span")) == [
      "Lerato Khumalo", "Sipho Dlamini", "Yusuf Abrahams", "Anika Joubert", "Pieter van Wyk",
      "Thandi Mokoena",
    ]
    tab.click("Offer it to Sipho Dlamini")
    expect tab.count(css("dialog")) == 0 and tab.texts(css(".places .status")) == ["Offered"]
    expect not tab.is_visible("Remove place 2") and not tab.is_visible("Remove the skipper's place")
    tab.click("Empty place 2")
    tab.click("Empty the place")
    tab.click("Change level of place 2")
    expect tab.is_checked("Watch leader")
    tab.click("No level")
    tab.click("Save")
    tab.click("Change level of the skipper's place")
    expect tab.texts(css(".level-option")) == ["Coastal skipper", "Ocean skipper"]
    tab.click("Coastal skipper")
    tab.click("Save")
    tab.click("Add a place")
    tab.click("Deckhand")
    tab.click("Add place")
    expect tab.texts(css(".places small"))
      == ["Skipper · needs coastal skipper", "Place 2 · needs no level", "Place 3 · needs deckhand"]

    job.book(0, firm.yusuf)
    plan_job(firm.manager, run_of("Dassie", "03-24", "03-27")).book(0, firm.yusuf)
    tab.click("Change details")
    tab.type("Arrives", "2027-03-25")
    tab.click("Save")
    expect tab.has_text(css("dialog"), "Yusuf Abrahams is booked on Dassie")
    tab.type("Arrives", "2027-03-23")
    tab.click("Save")
    expect tab.texts(css(".stats dd")) == ["Mar 10, 2027", "Mar 23, 2027", "1,700"]

    tab.click("Cancel delivery")
    expect tab.texts(css("dialog p"))
      == ["Its crew will be free for others, and any unanswered offers will end."]
    tab.click("Cancel it")
    expect tab.texts(css("main .status")) == ["Canceled", "Accepted"]
    expect tab.texts(css("main button")) == ["Restore delivery"]
  })
}

test "only a manager restores a delivery, once they agree, and no other record changes"
    with scenarios, test_tabs {
  play(() => {
    firm = sample_firm()
    (job, tom) = (crewed_petrel(firm), firm.tom.client)
    (places, since) = (job.card().places, checkpoint())
    records = (tom.send(Server.crew.list()), tom.send(Server.logbook.page(none, none)))
    tab = firm.manager.client.open_tab("/deliveries/{job.id}")
    expect not tab.is_visible("Restore delivery")
    tab.click("Cancel delivery")
    tab.click("Cancel it")
    for sailor in [copy firm.anika, copy firm.tom] {
      expect sailor.client.open_tab("/deliveries/{job.id}").count(css("main button")) == 0
      expect Job { ..job, manager: sailor }.restore() fails e and e.kind is :forbidden
    }

    tab.click("Restore delivery")
    tab.click("Leave it canceled")
    expect job.standing() == :canceled
    tab.click("Restore delivery")
    tab.set_network(:lost_reply(1))
    tab.click("Restore it")
    wait(20s)
    expect tab.texts(css("main .status")) == ["Ready", "Accepted", "Accepted", "Accepted"]
    expect not tab.is_visible("Restore delivery") and not tab.screen().contains("already open")
    for sailor in [copy firm.anika, copy firm.lerato, copy firm.zanele] {
      home = sailor.client.open_tab("/")
      expect home.texts(css(".bookings :is(a, .status)")) == ["Petrel", "Ready"]
      expect home.count(css(".offer")) == 0
    }

    restart()
    card = job.card()
    expect (card.standing, card.voyage, card.places) == (:ready, petrel(), places)
    expect listed_yachts(firm.tom) == ["Petrel"]
    expect (tom.send(Server.crew.list()), tom.send(Server.logbook.page(none, none))) == records
    expect since.outgoing_calls("").is_empty()
  })
}

test "a refused Restore says why, and the manager can go on from the same screen"
    with scenarios, test_tabs {
  play(() => {
    (manager, ann) = (the_manager(), hand("Ann", :ocean_skipper))
    (job, dassie) =
      (plan_job(manager, petrel()), plan_job(manager, run_of("Dassie", "03-20", "03-27")))
    job.book(0, ann)
    job.cancel()
    dassie.book(0, ann)
    tab = manager.client.open_tab("/deliveries/{job.id}")
    tab.click("Restore delivery")
    tab.click("Restore it")
    expect tab.screen().contains("Ann is booked on Dassie then")

    dassie.cancel()
    tab.click("Restore delivery")
    job.restore()
    tab.click("Restore it")
    expect tab.screen().contains("This delivery is already open.")
    expect tab.texts(css(".facts .status")) == ["Ready"]
    for (button, answer, standing) in [
      ("Cancel delivery", "Cancel it", "Canceled"),
      ("Restore delivery", "Restore it", "Ready"),
      ("Cancel delivery", "Cancel it", "Canceled"),
    ] {
      tab.click(button)
      tab.click(answer)
      expect tab.texts(css(".facts .status")) == [standing]
    }
  })
}

test "a fourth place is offered to an invitee, who is deleted, and then it's removed"
    with scenarios, test_tabs {
  play(() => {
    firm = sample_firm()
    job = crewed_petrel(firm)
    job.add_place(none)
    expect job.standing() == :needs_crew
    job.offer(3, invite(firm.manager, "Ann", "ann@example.com").id)
    tab = firm.manager.client.open_tab("/people")
    press_delete_invitation(tab, "ann@example.com")
    _ = hand("Ann")
    expect job.holders()[3] == :nobody

    tab.visit("/deliveries/{job.id}")
    tab.click("Remove place 4")
    expect tab.texts(css(".facts .status")) == ["Ready"]
    expect job.remove_place(1) fails e and e.message == "Empty that place first."
  })
}

test "the screens about deliveries fit a small phone, even with the longest names"
    with scenarios, test_tabs {
  play(() => {
    (manager, ann, long) = (the_manager(), hand("Ann", :ocean_skipper), "W".repeat(60))
    details = Voyage { ..petrel(), yacht: long, origin: long, destination: long }
    (risky, offered) = (
      plan_job(manager, details, [:ocean_skipper, none, none]),
      plan_job(manager, details, [:ocean_skipper, none]),
    )
    risky.book(0, ann)
    risky.book(1, manager)
    offered.change(Voyage { ..details, departed: details.arrived })
    offered.offer(1, manager.id)
    appoint(ann, none)

    tab = manager.client.open_tab("/")
    tab.resize(320, 700)
    for address in [
      "/",
      "/deliveries",
      "/plan-delivery",
      "/deliveries/{offered.id}",
      "/deliveries/{risky.id}",
    ] {
      tab.visit(address)
      expect not tab.overflows_horizontally(css("html"))
      expect not tab.overflows_horizontally(css("header > nav"))
    }

    for button in ["Offer place 3", "Add a place", "Change details", "Give up place"] {
      tab.click(button)
      expect not tab.overflows_horizontally(css("dialog"))
      tab.press("escape")
    }

    risky.cancel()
    tab.reload()
    expect not tab.overflows_horizontally(css("html"))
    tab.click("Restore delivery")
    expect not tab.overflows_horizontally(css("dialog"))
  })
}
