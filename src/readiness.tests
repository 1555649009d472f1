import calls { Seen }
import test_tabs { css }
import server/scenarios { checkpoint }
import ./appointments
import ./crew
import ./firm { appoint, hand, let_in, mark_as_left, sail, the_manager, vouch }
import ./fleet { crewed_petrel, petrel, plan_job, run_of }
import ./logbook
import ./main { play, restart }
import ./references
import ./sample { sample_firm }

test "a delivery is ready once every place is accepted, and changes no other record"
    with scenarios {
  play(() => {
    firm = sample_firm()
    (tom, since) = (firm.tom.client, checkpoint())
    records = (tom.send(Server.crew.list()), tom.send(Server.logbook.page(none, none)))
    job = plan_job(firm.manager, petrel(), [:ocean_skipper, :watch_leader, none])
    crew = [copy firm.anika, copy firm.lerato, copy firm.zanele]
    for at, sailor in crew { job.offer(at, sailor.id) }
    for at, sailor in crew {
      expect job.standing() == :needs_crew
      job.accept(at, sailor)
    }

    expect job.standing() == :ready
    restart()
    expect job.standing() == :ready
    expect (tom.send(Server.crew.list()), tom.send(Server.logbook.page(none, none))) == records
    expect since.outgoing_calls("").is_empty()
  })
}

test "a delivery is at risk while someone who accepted has left" with scenarios {
  play(() => {
    firm = sample_firm()
    job = crewed_petrel(firm)
    mark_as_left(firm.manager, firm.zanele.id)
    expect job.standing() == :at_risk
    expect job.card().places.map(it => it.risk) == [none, none, :has_left]
    let_in(firm.manager, firm.zanele.id)
    expect job.standing() == :ready
  })
}

test "risk outranks an empty place, and an offer is no risk" with scenarios {
  play(() => {
    (manager, ann) = (the_manager(), hand("Ann", :ocean_skipper))
    job = plan_job(manager, petrel(), [:ocean_skipper, none])
    job.offer(0, ann.id)
    appoint(ann, :coastal_skipper)
    expect job.standing() == :needs_crew
    appoint(ann, :ocean_skipper)
    job.accept(0, ann)
    appoint(ann, :coastal_skipper)
    expect job.standing() == :at_risk and job.card().places[0].risk == :unqualified
    mark_as_left(manager, ann.id)
    expect job.card().places[0].risk == :both
  })
}

// ## Previews

test "a withdrawal names the places that it will put at risk, and the risk lifts with the levels"
    with scenarios, test_tabs {
  play(() => {
    firm = sample_firm()
    job = crewed_petrel(firm)
    tab = firm.pieter.client.open_tab("/crew/{firm.anika.id}?show=received")
    tab.click("Withdraw your reference for Anika Joubert")
    expect tab.texts(css("dialog .shifts li")) == [
      "Anika Joubert: Ocean skipper → Unrated",
      "Sipho Dlamini: Coastal skipper → Unrated",
      "Lerato Khumalo: Watch leader → Unrated",
      "Tom Fairweather: Deckhand → Unrated",
    ]
    expect tab.texts(css(".endangered li")) == [
      "Anika Joubert: ocean skipper on Petrel, departing Mar 10, 2027",
      "Lerato Khumalo: watch leader on Petrel, departing Mar 10, 2027",
    ]
    tab.click("Withdraw it")

    office = firm.manager.client.open_tab("/")
    expect office.texts(css(".at-risk :is(h3, li)")) == [
      "Petrel is at risk",
      "Anika Joubert is no longer qualified as ocean skipper.",
      "Lerato Khumalo is no longer qualified as watch leader.",
    ]
    appoint(firm.anika, :coastal_skipper)
    office.reload()
    expect office.texts(css(".at-risk li a")) == ["Anika Joubert"]
    tab.click("Vouch for Anika Joubert")
    tab.click("Ocean skipper")
    tab.type("What you saw", "I was wrong to doubt her.")
    tab.click("Save reference")
    expect job.standing() == :ready
  })
}

test "an appointment's list of places goes out of date, and leaves out offers"
    with scenarios, test_tabs {
  play(() => {
    firm = sample_firm()
    (job, office) = (crewed_petrel(firm), firm.manager.client)
    stale = Seen.of(office.send(Server.appointments.decision(firm.yusuf.id)))
    tab = office.open_tab("/appointments")
    tab.click("Change Yusuf Abrahams's appointment")
    expect tab.count(css(".endangered")) == 0
    tab.click("No appointment")
    expect tab.texts(css(".endangered li"))
      == ["Lerato Khumalo: watch leader on Petrel, departing Mar 10, 2027"]

    job.give_up(1, firm.lerato)
    expect job.standing() == :needs_crew
    expect office.send(Server.appointments.set(stale, none)) fails e
      and e.code == "changed_elsewhere"
    job.offer(1, firm.sipho.id)
    tab.reload()
    tab.click("Change Yusuf Abrahams's appointment")
    tab.click("No appointment")
    expect tab.count(css(".endangered")) == 0
    tab.click("End appointment")
    expect job.accept(1, firm.sipho) fails e and e.message.contains("not qualified")
    expect job.standing() == :needs_crew
  })
}

test "a preview names only open deliveries' places for which the sailor is qualified until then"
    with scenarios {
  play(() => {
    (manager, ann) = (the_manager(), hand("Ann", :ocean_skipper))
    for (yacht, month, needs) in [
      ("Skua", "06", Level.coastal_skipper), ("Petrel", "05", :ocean_skipper),
      ("Dassie", "04", :watch_leader), ("Benguela", "07", :coastal_skipper),
    ] {
      job = plan_job(manager, run_of(yacht, "{month}-01", "{month}-09"), [:ocean_skipper, needs])
      job.book(1, ann)
      if yacht == "Benguela" { job.cancel() }
    }

    appoint(ann, :coastal_skipper)
    choices = manager.client.send(Server.appointments.decision(ann.id)).choices
    expect choices.map(it => it.endangered.map(place => place.yacht).join(" "))
      == ["Dassie Skua", "Dassie Skua", "Skua", "", ""]
  })
}

test "a withdrawal is stopped if a place has come to rest on it since its preview" with scenarios {
  play(() => {
    (ann, bo, cy) = (hand("Ann", :ocean_skipper), hand("Bo", :ocean_skipper), hand("Cy"))
    passage = sail([ann, bo, cy])
    ids = [copy ann, bo].map(writer => vouch(writer, cy, passage, :ocean_skipper))
    stale = Seen.of(ann.client.send(Server.references.withdrawal(ids[0])))
    plan_job(the_manager(), petrel()).book(0, cy)
    expect ann.client.send(Server.references.withdraw(stale)) fails e
      and e.message.starts_with("The places that rest on this reference have changed.")
  })
}
