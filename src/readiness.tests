import calls { Seen }
import server/scenarios { checkpoint }
import ./crew
import ./firm { appoint, hand, let_in, mark_as_left, the_manager }
import ./fleet { crewed_petrel, petrel, plan_job }
import ./logbook
import ./main { play, restart }
import ./sample { sample_firm }

test "a delivery is ready once every place is accepted, and changes no other record"
    with scenarios {
  play(() => {
    firm = sample_firm()
    (tom, since) = (firm.tom.client, checkpoint())
    records = (tom.send(Server.crew.list()), tom.send(Server.logbook.page(none, none)))
    job = plan_job(firm.manager, petrel(), [:ocean_skipper, :watch_leader, none])
    crew = [copy firm.anika, copy firm.lerato, copy firm.zanele]
    for at, sailor in crew { job.offer(at, sailor.id) }
    for at, sailor in crew {
      expect job.standing() == :needs_crew
      job.accept(at, sailor)
    }

    expect job.standing() == :ready
    restart()
    expect job.standing() == :ready
    expect (tom.send(Server.crew.list()), tom.send(Server.logbook.page(none, none))) == records
    expect since.outgoing_calls("").is_empty()
  })
}

test "a delivery is at risk while someone who accepted has left" with scenarios {
  play(() => {
    firm = sample_firm()
    job = crewed_petrel(firm)
    mark_as_left(firm.manager, firm.zanele.id)
    expect job.standing() == :at_risk
    expect job.card().places.map(it => it.risk) == [none, none, :has_left]
    let_in(firm.manager, firm.zanele.id)
    expect job.standing() == :ready
  })
}

test "risk outranks an empty place, and an offer is no risk" with scenarios {
  play(() => {
    (manager, ann) = (the_manager(), hand("Ann", :ocean_skipper))
    job = plan_job(manager, petrel(), [:ocean_skipper, none])
    job.offer(0, ann.id)
    appoint(ann, :coastal_skipper)
    expect job.standing() == :needs_crew
    appoint(ann, :ocean_skipper)
    job.accept(0, ann)
    appoint(ann, :coastal_skipper)
    expect job.standing() == :at_risk and job.card().places[0].risk == :unqualified
    mark_as_left(manager, ann.id)
    expect job.card().places[0].risk == :both
  })
}
