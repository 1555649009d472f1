import tasks
import test_tabs { css }
import server/scenarios { wait }
import ./account { joined, play_with_newcomers }
import ./crewing
import ./delivery_views
import ./firm { appoint, hand, let_in, mark_as_left, the_manager, voyage }
import ./fleet { crewed_petrel, Job, listed_yachts, petrel, plan_job, run_of }
import ./home
import ./main { play, wait_days }
import ./rows { Holder }
import ./sample { sample_firm }

test "a manager plans deliveries, and a sailor reads them in order of departure" with scenarios {
  play(() => {
    (manager, tom) = (the_manager(), hand("Tom"))
    job = plan_job(manager, petrel(), [:ocean_skipper, :watch_leader, none])
    _ = plan_job(manager, run_of("Dassie", "03-20", "03-21"))
    _ = plan_job(manager, run_of("Benguela", "03-09", "04-08"))
    expect listed_yachts(tom) == ["Benguela", "Petrel", "Dassie"]
    card = tom.client.send(Server.delivery_views.one(job.id))
    expect card.voyage == petrel()
    expect card.places.map(it => it.place.needs) == [:ocean_skipper, :watch_leader, none]
    expect plan_job(tom, petrel()) fails e and e.kind is :forbidden
  })
}

test "a waiting newcomer can't read a delivery" with scenarios {
  play_with_newcomers(() => {
    (job, wes) = (plan_job(the_manager(), petrel()), joined("Wes"))
    expect wes.send(Server.delivery_views.list()) fails e and e.code == "waiting"
    expect wes.send(Server.delivery_views.one(job.id)) fails e and e.code == "waiting"
  })
}

test "a new delivery departs today or later, by the date in Cape Town" with scenarios {
  play(() => {
    (manager, today) = (the_manager(), run_of("Petrel", "03-01", "03-24"))
    expect plan_job(manager, run_of("Petrel", "02-28", "03-24")) fails e
      and e.message.contains("today or later")
    wait(12h)
    expect plan_job(manager, today) succeeds
    wait(1h)  // It's past midnight in Cape Town, but not in UTC.
    expect plan_job(manager, today) fails e and e.message.contains("today or later")
  })
}

test "a plan has one to eight places, and the first is for a skipper" with scenarios {
  play(() => {
    (manager, skipper) = (the_manager(), some(Level.coastal_skipper))
    for count in [0, 9] {
      expect plan_job(manager, petrel(), List.filled(count, skipper)) fails e
        and e.message.contains("1 to 8 places")
    }

    for first in [some(Level.watch_leader), none] {
      expect plan_job(manager, petrel(), [first, skipper]) fails e
        and e.message.contains("coastal or ocean skipper")
    }

    expect listed_yachts(manager).is_empty()
    expect plan_job(manager, petrel(), List.filled(8, skipper)).card().places.size == 8
  })
}

// ## Changes

test "a new arrival keeps the crew unless it double-books them, and a new departure asks again"
    with scenarios {
  play(() => {
    firm = sample_firm()
    (job, dassie) =
      (crewed_petrel(firm), plan_job(firm.manager, run_of("Dassie", "03-20", "03-27")))
    expect dassie.eligible(0) == ["Sipho", "Yusuf", "Pieter", "Thandi"]
    dassie.change(run_of("Dassie", "03-24", "03-27"))
    expect dassie.eligible(0) == ["Sipho", "Yusuf", "Anika", "Pieter", "Thandi"]
    dassie.book(0, firm.anika)

    expect job.change(run_of("Petrel", "03-10", "03-25")) fails e
      and e.message == "Anika Joubert is booked on Dassie then, from 2027-03-24 to 2027-03-27."
    job.change(run_of("Petrel", "03-10", "03-23"))
    expect job.standing() == :ready

    job.change(run_of("Petrel", "03-12", "03-26"))
    expect job.standing() == :needs_crew
    expect job.holders()
      == [:offered(firm.anika.id), :offered(firm.lerato.id), :offered(firm.zanele.id)]
    job.accept(1, firm.lerato)
    job.accept(2, firm.zanele)
    expect job.accept(0, firm.anika) fails e and e.message.contains("booked on Dassie")
    dassie.cancel()
    job.accept(0, firm.anika)
    expect job.standing() == :ready
  })
}

test "only a new departure or destination undoes acceptances, and it empties a leaver's place"
    with scenarios {
  play(() => {
    (manager, ann, bo) = (the_manager(), hand("Ann", :ocean_skipper), hand("Bo"))
    job = plan_job(manager, petrel(), [:ocean_skipper, none])
    job.book(0, ann)
    job.book(1, bo)
    mark_as_left(manager, bo.id)
    job.change(Voyage { ..petrel(), yacht: "Skua", miles: 3_300 })
    expect job.holders() == [:accepted(ann.id), :accepted(bo.id)]
    job.change(
      each(
        Voyage { ..petrel(), origin: "Hout Bay" },
        Voyage { ..petrel(), destination: "Rio" },
        run_of("Petrel", "02-20", "03-24"),
      )
    )
    expect job.holders() == [:offered(ann.id), :nobody]
    expect job.change(voyage("0027-03-10", "0027-03-24")) fails e and e.field == "departed"
  })
}

test "a new destination asks the crew again, as the form says, and new miles don't"
    with scenarios, test_tabs {
  play(() => {
    firm = sample_firm()
    (job, crew) = (crewed_petrel(firm), [copy firm.anika, copy firm.lerato, copy firm.zanele])
    tab = firm.manager.client.open_tab("/deliveries/{job.id}")
    tab.click("Change details")
    expect tab.has_text(css("dialog"), "or for another destination, the crew have to accept again")
    tab.type("To", "Walvis Bay")
    tab.click("Save")
    expect tab.texts(css("main .status")) == ["Needs crew", "Offered", "Offered", "Offered"]
    expect job.holders() == crew.map(it => Holder.offered(it.id))

    for at, sailor in crew { job.accept(at, sailor) }
    expect job.standing() == :ready
    job.change(Voyage { ..petrel(), destination: "Walvis Bay", miles: 720 })
    expect job.standing() == :ready
  })
}

test "a stray space makes a new destination" with scenarios, test_tabs {
  play(() => {
    job = crewed_petrel(sample_firm())
    tab = job.manager.client.open_tab("/deliveries/{job.id}")
    tab.click("Change details")
    tab.type("To", "St Helena ")
    tab.click("Save")
    expect tab.texts(css("main .status")) == ["Needs crew", "Offered", "Offered", "Offered"]
  })
}

test "of a later arrival and a clashing acceptance at the same moment, just one succeeds"
    with scenarios {
  play(() => {
    (manager, ann) = (the_manager(), hand("Ann", :ocean_skipper))
    (first, next) =
      (plan_job(manager, petrel()), plan_job(manager, run_of("Dassie", "03-24", "03-27")))
    first.book(0, ann)
    next.offer(0, ann.id)
    (later, terms) = (Edit.of(petrel(), run_of("Petrel", "03-10", "03-25")), next.terms(0))
    simulate(only: [], () => {
      statuses = tasks.map_index(2, i => if i == 0 {
        manager.client.post_call(Server.deliveries.change(first.id, first.revision(), later))
          .status()
      } else {
        ann.client.post_call(Server.crewing.accept(next.id, terms)).status()
      })

      expect statuses.sorted() == [200, 400]
    })
  })
}

test "only an empty place has its level changed or is removed, and never the skipper's"
    with scenarios {
  play(() => {
    (manager, ann) = (the_manager(), hand("Ann"))
    job = plan_job(manager, petrel(), [:ocean_skipper, none])
    expect job.remove_place(0) fails e and e.message.contains("skipper's place can't")
    expect job.set_level(0, :watch_leader) fails e and e.message.contains("coastal or ocean")
    job.set_level(0, :coastal_skipper)
    job.offer(1, ann.id)
    if each(false, true) { job.accept(1, ann) }
    expect job.set_level(1, :deckhand) fails e and e.message == "Empty that place first."
    expect job.remove_place(1) fails e and e.message == "Empty that place first."

    job.empty(1)
    job.set_level(1, :deckhand)
    for _ in 0..6 { job.add_place(:watch_leader) }
    expect job.add_place(none) fails e and e.message.contains("1 to 8 places")
    for _ in 0..5 { job.remove_place(2) }
    expect job.card().places.map(it => it.place.needs)
      == [:coastal_skipper, :deckhand, :watch_leader]
  })
}

test "a canceled delivery keeps who had accepted, has no offers and can't be changed"
    with scenarios {
  play(() => {
    (manager, ann, bo) = (the_manager(), hand("Ann", :ocean_skipper), hand("Bo"))
    job = plan_job(manager, petrel(), [:ocean_skipper, none, none])
    job.book(0, ann)
    job.offer(1, bo.id)
    terms = job.terms(1)
    expect Job { ..job, manager: ann }.cancel() fails e and e.kind is :forbidden
    job.cancel()
    expect job.standing() == :canceled and job.holders() == [:accepted(ann.id), :nobody, :nobody]
    expect bo.client.send(Server.crewing.accept(job.id, terms)) fails e
      and e.message == "This delivery has been canceled."
    expect job.change(run_of("Petrel", "03-10", "03-25")) fails _
    expect job.give_up(0, ann) fails _
    expect job.offer(2, bo.id) fails _
    expect job.add_place(none) fails _

    plan_job(manager, run_of("Dassie", "03-12", "03-14")).cancel()
    plan_job(manager, run_of("Skua", "03-20", "03-27")).book(0, ann)
    expect listed_yachts(bo) == ["Skua", "Dassie", "Petrel"]
  })
}

// ## Restoring

test "an offer that ended with a cancellation stays ended when it's restored" with scenarios {
  play(() => {
    firm = sample_firm()
    (job, tom) = (crewed_petrel(firm), firm.tom)
    crew = job.holders()
    job.add_place(:deckhand)
    job.offer(3, tom.id)
    late = Server.crewing.accept(job.id, job.terms(3))
    job.cancel()
    job.restore()
    expect job.standing() == :needs_crew and job.holders() == crew + [Holder.nobody]
    expect tom.client.send(Server.home.agenda()).deliveries.is_empty()
    expect tom.client.send(late) fails e and e.code == "changed_elsewhere"

    job.offer(3, tom.id)
    expect tom.client.send(late) fails e and e.code == "changed_elsewhere"
    job.accept(3, tom)
    expect job.standing() == :ready
  })
}

test "a restored delivery is at risk while its crew have left or are unqualified" with scenarios {
  play(() => {
    firm = sample_firm()
    job = crewed_petrel(firm)
    crew = job.holders()
    job.cancel()
    appoint(firm.yusuf, none)
    mark_as_left(firm.manager, firm.zanele.id)
    job.restore()
    expect job.standing() == :at_risk and job.holders() == crew
    expect job.card().places.map(it => it.risk) == [none, :unqualified, :has_left]
    expect firm.manager.client.send(Server.home.agenda()).at_risk.map(it => it.id) == [job.id]

    appoint(firm.yusuf, :coastal_skipper)
    let_in(firm.manager, firm.zanele.id)
    expect job.standing() == :ready
  })
}

test "a delivery is restored after its dates have passed, and can then be moved" with scenarios {
  set_time_limit(5m)
  play(() => {
    firm = sample_firm()
    canceled = crewed_petrel(firm)
    canceled.cancel()
    wait_days(32)
    job = Job { ..canceled, manager: the_manager() }
    job.restore()
    expect job.standing() == :ready and job.card().voyage == petrel()
    job.change(run_of("Petrel", "04-10", "04-24"))
    expect job.standing() == :needs_crew
    expect job.holders()
      == [:offered(firm.anika.id), :offered(firm.lerato.id), :offered(firm.zanele.id)]
  })
}

test "a delivery is restored once from two devices, and later without a place that was given up"
    with scenarios {
  play(() => {
    firm = sample_firm()
    job = crewed_petrel(firm)
    expect job.restore() fails e and e.message == "This delivery is already open."
    job.cancel()
    devices = [copy firm.manager, the_manager()]
    restoring = Server.deliveries.restore(job.id, job.revision())
    simulate(only: [], () => {
      statuses = tasks.map_index(2, i => devices[i].client.post_call(restoring).status())
      expect statuses.sorted() == [200, 400]
      expect listed_yachts(firm.tom) == ["Petrel"] and job.standing() == :ready
    })

    job.give_up(1, firm.lerato)
    job.cancel()
    expect firm.manager.client.send(restoring) fails e and e.code == "changed_elsewhere"
    job.restore()
    expect job.standing() == :needs_crew
    expect job.holders() == [:accepted(firm.anika.id), :nobody, :accepted(firm.zanele.id)]
  })
}

test "restoring is refused while it would double-book someone, even if they've left"
    with scenarios {
  play(() => {
    (manager, ann, bo) = (the_manager(), hand("Ann", :ocean_skipper), hand("Bo"))
    job = plan_job(manager, petrel(), [:ocean_skipper, none])
    job.book(0, ann)
    job.book(1, bo)
    job.cancel()
    dassie = plan_job(manager, run_of("Dassie", "03-23", "03-27"), [:ocean_skipper, none])
    dassie.offer(0, ann.id)
    dassie.book(1, bo)
    plan_job(manager, run_of("Skua", "03-24", "03-27")).book(0, ann)
    if each(false, true) { mark_as_left(manager, bo.id) }
    expect job.restore() fails e
      and e.message == "Bo is booked on Dassie then, from 2027-03-23 to 2027-03-27."
    expect job.standing() == :canceled

    // Neither Ann's offer nor a delivery that begins as this one ends is in the way.
    dassie.empty(1)
    job.restore()
    expect job.holders() == [:accepted(ann.id), :accepted(bo.id)]
    expect plan_job(manager, petrel()).eligible(0).is_empty()
  })
}

test "of a restoring and a clashing acceptance at the same moment, just one succeeds"
    with scenarios {
  play(() => {
    (manager, ann) = (the_manager(), hand("Ann", :ocean_skipper))
    (first, other) = (plan_job(manager, petrel()), plan_job(manager, petrel()))
    first.book(0, ann)
    first.cancel()
    other.offer(0, ann.id)
    (revision, terms) = (first.revision(), other.terms(0))
    simulate(only: [], () => {
      statuses = tasks.map_index(2, i => if i == 0 {
        manager.client.post_call(Server.deliveries.restore(first.id, revision)).status()
      } else {
        ann.client.post_call(Server.crewing.accept(other.id, terms)).status()
      })

      expect statuses.sorted() == [200, 400]
      expect [first.standing(), other.standing()].count(it => it is :ready) == 1
    })
  })
}
