import server/scenarios { wait }
import ./account { joined, play_with_newcomers }
import ./delivery_views
import ./firm { hand, the_manager }
import ./fleet { listed_yachts, petrel, plan_job, run_of }
import ./main { play }

test "a manager plans deliveries, and a sailor reads them in order of departure" with scenarios {
  play(() => {
    (manager, tom) = (the_manager(), hand("Tom"))
    job = plan_job(manager, petrel(), [:ocean_skipper, :watch_leader, none])
    _ = plan_job(manager, run_of("Dassie", "03-20", "03-21"))
    _ = plan_job(manager, run_of("Benguela", "03-09", "04-08"))
    expect listed_yachts(tom) == ["Benguela", "Petrel", "Dassie"]
    card = tom.client.send(Server.delivery_views.one(job.id))
    expect card.voyage == petrel()
    expect card.places.map(it => it.place.needs) == [:ocean_skipper, :watch_leader, none]
    expect plan_job(tom, petrel()) fails e and e.kind is :forbidden
  })
}

test "a waiting newcomer can't read a delivery" with scenarios {
  play_with_newcomers(() => {
    (job, wes) = (plan_job(the_manager(), petrel()), joined("Wes"))
    expect wes.send(Server.delivery_views.list()) fails e and e.code == "waiting"
    expect wes.send(Server.delivery_views.one(job.id)) fails e and e.code == "waiting"
  })
}

test "a new delivery departs today or later, by the date in Cape Town" with scenarios {
  play(() => {
    (manager, today) = (the_manager(), run_of("Petrel", "03-01", "03-24"))
    expect plan_job(manager, run_of("Petrel", "02-28", "03-24")) fails e
      and e.message.contains("today or later")
    wait(12h)
    expect plan_job(manager, today) succeeds
    wait(1h)  // It's past midnight in Cape Town, but not in UTC.
    expect plan_job(manager, today) fails e and e.message.contains("today or later")
  })
}

test "a plan has one to eight places, and the first is for a skipper" with scenarios {
  play(() => {
    (manager, skipper) = (the_manager(), some(Level.coastal_skipper))
    for count in [0, 9] {
      expect plan_job(manager, petrel(), List.filled(count, skipper)) fails e
        and e.message.contains("1 to 8 places")
    }

    for first in [some(Level.watch_leader), none] {
      expect plan_job(manager, petrel(), [first, skipper]) fails e
        and e.message.contains("coastal or ocean skipper")
    }

    expect listed_yachts(manager).is_empty()
    expect plan_job(manager, petrel(), List.filled(8, skipper)).card().places.size == 8
  })
}
