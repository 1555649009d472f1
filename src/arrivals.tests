import calls { Seen }
import tasks
import test_tabs { css }
import server/scenarios { wait }
import ./firm {
  confirm, delete_passage, hand, log_passage, mark_as_left, miles_of, signed_in_hand, the_manager,
}
import ./fleet { crewed_petrel, petrel, plan_job, run_of }
import ./home
import ./main { play, wait_days }
import ./passage_views
import ./presses { press_delete_passage }
import ./sample { sample_firm }

test "the skipper logs a delivery once it has arrived, even at risk, and makes one passage"
    with scenarios {
  set_time_limit(5m)
  play(() => {
    firm = sample_firm()
    job = crewed_petrel(firm)
    wait_days(22)
    expect job.log(firm.anika, petrel()) fails e and e.message.contains("once it has arrived")
    mark_as_left(firm.manager, firm.zanele.id)
    wait_days(3)
    for other in [copy firm.lerato, copy firm.manager] {
      expect job.log(other, petrel()) fails e and e.kind is :forbidden
    }

    sailed = Voyage { ..run_of("Petrel", "03-10", "03-25"), miles: 1_760 }
    devices = [copy firm.anika, signed_in_hand("Anika")]
    logging = Server.arrivals.log(job.id, job.revision(), Edit.of(petrel(), sailed))
    simulate(only: [], () => {
      statuses = tasks.map_index(2, i => devices[i].client.post_call(logging).status())
      expect statuses.sorted() == [200, 400]
      expect firm.tom.client.send(Server.passage_views.list()).size == 5 + 1
    })

    card = job.card()
    passage = firm.tom.client.send(Server.passage_views.one(card.passage_id else "no link"))
    expect passage.voyage == sailed and card.voyage == petrel()
    expect passage.crew.map(it => (it.sailor.id, it.is_confirmed))
      == [(firm.anika.id, true), (firm.lerato.id, false)]
    expect firm.lerato.client.send(Server.home.agenda()).to_confirm.map(it => it.id) == [passage.id]
    expect miles_of(firm.lerato) == 2_710
    confirm(firm.lerato, passage.id)
    expect miles_of(firm.lerato) == 2_710 + 1_760

    expect card.standing == :logged and card.places.all(it => it.risk is none)
    expect card.places[2].place.holder == :accepted(firm.zanele.id)
    expect job.change(sailed) fails e and e.message.contains("already been logged")
    expect job.cancel() fails e and e.message.contains("already been logged")
  })
}

test "a delivery's passage can't clash, and the delivery shows as canceled once that's deleted"
    with scenarios {
  play(() => {
    firm = sample_firm()
    (job, anika, separate) = (crewed_petrel(firm), firm.anika, run_of("Skua", "03-12", "03-14"))
    wait_days(23)
    separate_id = log_passage(anika, [], separate)
    expect job.log(anika, petrel()) fails e and e.message.contains("two passages at once")
    expect job.standing() == :ready
    delete_passage(anika, separate_id)
    job.log(anika, petrel())

    passage_id = job.card().passage_id else panic("it has no link")
    delete_passage(anika, passage_id)
    expect job.standing() == :canceled and job.card().passage_id is none
    expect job.log(anika, petrel()) fails e and e.message == "This delivery has been canceled."
  })
}

test "a delivery is restored only once its passage is deleted, and can then be logged again"
    with scenarios, test_tabs {
  set_time_limit(5m)
  play(() => {
    firm = sample_firm()
    (job, anika) = (crewed_petrel(firm), firm.anika)
    miles = miles_of(anika) else panic("she's in the crew list")
    wait_days(23)
    job.log(anika, petrel())
    tab = firm.manager.client.open_tab("/deliveries/{job.id}")
    expect tab.is_visible("See the passage") and not tab.is_visible("Restore delivery")
    expect job.restore() fails e
      and e.message == "This delivery has been logged, so it can't be restored."

    mistake = job.card().passage_id else panic("it has no link")
    delete_passage(anika, mistake)
    wait(20s)
    tab.click("Restore delivery")
    tab.click("Restore it")
    expect tab.texts(css(".facts .status")) == ["Ready"] and not tab.is_visible("See the passage")
    expect miles_of(anika) == miles

    job.log(anika, Voyage { ..petrel(), miles: 1_760 })
    expect job.standing() == :logged and miles_of(anika) == miles + 1_760
    expect anika.client.send(Server.passage_views.list()).size == 5 + 1
    expect anika.client.send(Server.passage_views.one(mistake)) fails e and e.kind is :not_found
    for shipmate in [copy firm.lerato, copy firm.zanele] {
      waiting = shipmate.client.send(Server.home.agenda()).to_confirm
      expect waiting.filter(it => it.voyage.yacht == "Petrel").map(it => some(copy it.id))
        == [job.card().passage_id]
    }
  })
}

test "an offer doesn't make a skipper or a shipmate, and logging ends it" with scenarios {
  play(() => {
    (manager, ann, bo) = (the_manager(), hand("Ann", :ocean_skipper), hand("Bo"))
    today = run_of("Dassie", "03-01", "03-01")
    job = plan_job(manager, today, [:ocean_skipper, none])
    job.offer(0, ann.id)
    job.offer(1, bo.id)
    expect job.log(ann, today) fails e and e.kind is :forbidden
    job.accept(0, ann)
    job.log(ann, today)
    expect job.holders() == [:accepted(ann.id), :nobody]
    expect bo.client.send(Server.home.agenda()).to_confirm.is_empty()
    expect plan_job(manager, today).eligible(0) == ["Ann"]
  })
}

test "the skipper logs it from a filled-in form, just once even if the reply is lost"
    with scenarios, test_tabs {
  play(() => {
    (manager, ann, bo) = (the_manager(), hand("Ann", :ocean_skipper), hand("Bo"))
    job = plan_job(manager, run_of("Dassie", "03-01", "03-03"), [:ocean_skipper, none])
    job.book(0, ann)
    job.book(1, bo)
    for other in [manager, bo] {
      expect not other.client.open_tab("/deliveries/{job.id}").is_visible("Log delivery")
    }

    is_corrected = each(false, true)
    if not is_corrected { wait_days(2) }
    tab = ann.client.open_tab("/deliveries/{job.id}")
    tab.click("Log delivery")
    if is_corrected {
      tab.click("Log passage")
      expect tab.texts(css(".pairs .field-error")) == ["Log a passage once it has arrived."]
      tab.type("Arrived", "2027-03-01")
      tab.type("Nautical miles", "90")
    }

    tab.set_network(:lost_reply(1))
    tab.click("Log passage")
    wait(20s)
    expect tab.texts(css("main .status")) == ["Logged", "Accepted", "Accepted"]
    expect tab.count(css("dialog, main button")) == 0
    expect ann.client.send(Server.passage_views.list()).size == 1
    tab.click("See the passage")
    expect tab.texts(css(".crew a")) == ["Ann", "Bo"]
    expect tab.texts(css(".stats dd"))[1..]
      == if is_corrected { ["Mar 1, 2027", "90"] } else { ["Mar 3, 2027", "1,700"] }

    press_delete_passage(tab)
    tab.visit("/deliveries/{job.id}")
    expect tab.texts(css(".facts .status")) == ["Canceled"]
      and not tab.is_visible("See the passage")
  })
}
