import tasks
import server/scenarios
import ./firm {
  appoint, delete_invitation, hand, invite, let_in, mark_as_left, signed_in_hand, the_manager,
}
import ./fleet { petrel, plan_job, run_of }
import ./main { play }
import ./sample { sample_firm }

test "a place is offered only to someone eligible, and they're listed by level and then by name"
    with scenarios {
  play(() => {
    firm = sample_firm()
    job = plan_job(firm.manager, petrel(), [:ocean_skipper, :watch_leader, none])
    expect job.eligible(0) == ["Anika", "Pieter", "Thandi"]
    expect job.eligible(1) == ["Lerato", "Sipho", "Yusuf", "Anika", "Pieter", "Thandi"]
    expect job.offer(1, firm.tom.id) fails e
      and e.message == "Tom Fairweather is not qualified for this place."

    job.offer(0, firm.anika.id)
    mark_as_left(firm.manager, firm.sipho.id)
    expect job.eligible(2) == ["Marike", "Zanele", "Tom", "Lerato", "Yusuf", "Pieter", "Thandi"]
    expect job.offer(2, firm.anika.id) fails e and e.message.contains("another place")
    expect job.offer(2, firm.sipho.id) fails e and e.message.contains("no longer in the firm")
    expect job.offer(2, "nobody") fails e and e.kind is :not_found
    expect job.offer(0, firm.pieter.id) fails e and e.message == "Empty that place first."
    expect job.eligible(0).is_empty()
  })
}

test "only you answer your offer, and only a manager offers or empties a place" with scenarios {
  play(() => {
    (manager, ann, bo) = (the_manager(), hand("Ann", :ocean_skipper), hand("Bo", :ocean_skipper))
    job = plan_job(manager, petrel())
    expect bo.client.send(Server.crewing.offer(job.id, job.place(0), bo.id)) fails e
      and e.kind is :forbidden
    expect job.accept(0, bo) fails e and e.kind is :forbidden
    job.offer(0, ann.id)
    for other in [manager, copy bo] {
      expect job.accept(0, other) fails e and e.kind is :forbidden
      expect job.give_up(0, other) fails e and e.kind is :forbidden
    }

    // Bo says that he was shown the offer as his own.
    terms = job.terms(0).value
    forged = Terms { ..terms, place: Place { ..terms.place, holder: :offered(bo.id) } }
    expect bo.client.send(Server.crewing.accept(job.id, Seen.of(forged))) fails _
    expect bo.client.send(Server.crewing.give_up(job.id, Seen.of(forged.place))) fails _
    expect bo.client.send(Server.crewing.empty(job.id, job.place(0))) fails e
      and e.kind is :forbidden

    job.accept(0, ann)
    expect job.holders() == [:accepted(ann.id)]
    if each(false, true) { job.give_up(0, ann) } else { job.empty(0) }
    expect job.holders() == [:nobody]
  })
}

test "an offer books nobody, and is accepted only while its sailor is eligible" with scenarios {
  play(() => {
    (manager, ann) = (the_manager(), hand("Ann", :coastal_skipper))
    (first, second) =
      (plan_job(manager, petrel()), plan_job(manager, run_of("Dassie", "03-23", "03-27")))
    for job in [copy first, copy second] { job.offer(0, ann.id) }
    appoint(ann, :watch_leader)
    expect first.accept(0, ann) fails e and e.message == "You are not qualified for this place."
    appoint(ann, :coastal_skipper)
    first.accept(0, ann)
    expect second.accept(0, ann) fails e
      and e.message == "You are booked on Petrel then, from 2027-03-10 to 2027-03-24."
    first.give_up(0, ann)
    expect second.accept(0, ann) succeeds
  })
}

test "of two clashing acceptances at the same moment, just one succeeds" with scenarios {
  play(() => {
    (manager, yusuf) = (the_manager(), hand("Yusuf", :coastal_skipper))
    devices = [copy yusuf, signed_in_hand("Yusuf")]
    jobs = ["Kelp Gull", "Benguela"].map(it => plan_job(manager, run_of(it, "04-01", "04-08")))
    for job in jobs { job.offer(0, yusuf.id) }
    answers = jobs.map(job => Server.crewing.accept(job.id, job.terms(0)))
    simulate(only: [], () => {
      statuses = tasks.map_index(2, i => devices[i].client.post_call(answers[i]).status())
      expect statuses.sorted() == [200, 400]
      expect jobs.map(job => job.holders() == [:accepted(yusuf.id)])
        == statuses.map(it => it == 200)
    })
  })
}

test "leaving, or a deleted invitation, ends all of that person's offers and nobody else's"
    with scenarios {
  play(() => {
    (manager, ann, bo) = (the_manager(), hand("Ann"), hand("Bo"))
    cy_id = invite(manager, "Cy", "cy@example.com").id
    jobs = [1, 2, 3].map(_ => plan_job(manager, petrel(), [:ocean_skipper, none, none, none]))
    for job in jobs {
      for at, id in [copy ann.id, copy bo.id, copy cy_id] { job.offer(at + 1, id) }
    }

    jobs[0].accept(1, ann)
    mark_as_left(manager, ann.id)
    let_in(manager, ann.id)
    delete_invitation(manager, cy_id)
    expect jobs[0].holders() == [:nobody, :accepted(ann.id), :offered(bo.id), :nobody]
    for job in jobs[1..] {
      expect job.holders() == [:nobody, :nobody, :offered(bo.id), :nobody]
    }
  })
}
