import calls { Seen }
import tasks
import test_tabs { BrowserTab, css }
import server/scenarios { wait }
import ./firm {
  confirm, correct_passage, delete_passage, Hand, hand, log_passage, mark_as_left, miles_of, sail,
  sail_on, signed_in_hand, the_manager,
}
import ./fleet { crewed_petrel, petrel, plan_job, run_of, skippered }
import ./home
import ./logbook
import ./main { play, restart, wait_days }
import ./passage_views
import ./presses { press_delete_passage, says_it_has_changed, type_dates }
import ./sample { sample_firm }

// ## As a new passage

test "the skipper logs a delivery once it has arrived, even at risk, and makes one passage"
    with scenarios {
  set_time_limit(5m)
  play(() => {
    firm = sample_firm()
    job = crewed_petrel(firm)
    wait_days(22)
    expect job.log(firm.anika, petrel()) fails e and e.message.contains("once it has arrived")
    mark_as_left(firm.manager, firm.zanele.id)
    wait_days(3)
    for other in [copy firm.lerato, copy firm.manager] {
      expect job.log(other, petrel()) fails e and e.kind is :forbidden
    }

    sailed = Voyage { ..run_of("Petrel", "03-10", "03-25"), miles: 1_760 }
    devices = [copy firm.anika, signed_in_hand("Anika")]
    logging = Server.arrivals.log(job.id, job.revision(), Edit.of(petrel(), sailed))
    simulate(only: [], () => {
      statuses = tasks.map_index(2, i => devices[i].client.post_call(logging).status())
      expect statuses.sorted() == [200, 400]
      expect firm.tom.client.send(Server.passage_views.list()).size == 5 + 1
    })

    card = job.card()
    passage = firm.tom.client.send(Server.passage_views.one(card.passage_id else "no link"))
    expect passage.voyage == sailed and card.voyage == petrel()
    expect passage.crew.map(it => (it.sailor.id, it.is_confirmed))
      == [(firm.anika.id, true), (firm.lerato.id, false)]
    expect firm.lerato.client.send(Server.home.agenda()).to_confirm.map(it => it.id) == [passage.id]
    expect miles_of(firm.lerato) == 2_710
    confirm(firm.lerato, passage.id)
    expect miles_of(firm.lerato) == 2_710 + 1_760

    expect card.standing == :logged and card.places.all(it => it.risk is none)
    expect card.places[2].place.holder == :accepted(firm.zanele.id)
    expect job.change(sailed) fails e and e.message.contains("already been logged")
    expect job.cancel() fails e and e.message.contains("already been logged")
  })
}

test "a delivery's passage can't clash, and the delivery shows as canceled once that's deleted"
    with scenarios {
  play(() => {
    firm = sample_firm()
    (job, anika, separate) = (crewed_petrel(firm), firm.anika, run_of("Skua", "03-12", "03-14"))
    wait_days(23)
    separate_id = log_passage(anika, [], separate)
    expect job.log(anika, petrel()) fails e and e.message.contains("two passages at once")
    expect job.standing() == :ready
    delete_passage(anika, separate_id)
    job.log(anika, petrel())

    passage_id = job.card().passage_id else panic("it has no link")
    delete_passage(anika, passage_id)
    expect job.standing() == :canceled and job.card().passage_id is none
    expect job.log(anika, petrel()) fails e and e.message == "This delivery has been canceled."
  })
}

test "a delivery is restored only once its passage is deleted, and can then be logged again"
    with scenarios, test_tabs {
  set_time_limit(5m)
  play(() => {
    firm = sample_firm()
    (job, anika) = (crewed_petrel(firm), firm.anika)
    miles = miles_of(anika) else panic("she's in the crew list")
    wait_days(23)
    job.log(anika, petrel())
    tab = firm.manager.client.open_tab("/deliveries/{job.id}")
    expect tab.is_visible("See the passage") and not tab.is_visible("Restore delivery")
    expect job.restore() fails e
      and e.message == "This delivery has been logged, so it can't be restored."

    mistake = job.card().passage_id else panic("it has no link")
    delete_passage(anika, mistake)
    wait(20s)
    tab.click("Restore delivery")
    tab.click("Restore it")
    expect tab.texts(css(".facts .status")) == ["Ready"] and not tab.is_visible("See the passage")
    expect miles_of(anika) == miles

    job.log(anika, Voyage { ..petrel(), miles: 1_760 })
    expect job.standing() == :logged and miles_of(anika) == miles + 1_760
    expect anika.client.send(Server.passage_views.list()).size == 5 + 1
    expect anika.client.send(Server.passage_views.one(mistake)) fails e and e.kind is :not_found
    for shipmate in [copy firm.lerato, copy firm.zanele] {
      waiting = shipmate.client.send(Server.home.agenda()).to_confirm
      expect waiting.filter(it => it.voyage.yacht == "Petrel").map(it => some(copy it.id))
        == [job.card().passage_id]
    }
  })
}

test "an offer doesn't make a skipper or a shipmate, and logging ends it" with scenarios {
  play(() => {
    (manager, ann, bo) = (the_manager(), hand("Ann", :ocean_skipper), hand("Bo"))
    today = run_of("Dassie", "03-01", "03-01")
    job = plan_job(manager, today, [:ocean_skipper, none])
    job.offer(0, ann.id)
    job.offer(1, bo.id)
    expect job.log(ann, today) fails e and e.kind is :forbidden
    job.accept(0, ann)
    job.log(ann, today)
    expect job.holders() == [:accepted(ann.id), :nobody]
    expect bo.client.send(Server.home.agenda()).to_confirm.is_empty()
    expect plan_job(manager, today).eligible(0) == ["Ann"]
  })
}

test "the skipper logs it from a filled-in form, just once even if the reply is lost"
    with scenarios, test_tabs {
  play(() => {
    (manager, ann, bo) = (the_manager(), hand("Ann", :ocean_skipper), hand("Bo"))
    job = plan_job(manager, run_of("Dassie", "03-01", "03-03"), [:ocean_skipper, none])
    job.book(0, ann)
    job.book(1, bo)
    for other in [manager, bo] {
      expect not other.client.open_tab("/deliveries/{job.id}").is_visible("Log delivery")
    }

    is_corrected = each(false, true)
    if not is_corrected { wait_days(2) }
    tab = ann.client.open_tab("/deliveries/{job.id}")
    tab.click("Log delivery")
    if is_corrected {
      tab.click("Log passage")
      expect tab.texts(css(".pairs .field-error")) == ["Log a passage once it has arrived."]
      tab.type("Arrived", "2027-03-01")
      tab.type("Nautical miles", "90")
    }

    tab.set_network(:lost_reply(1))
    tab.click("Log passage")
    wait(20s)
    expect tab.texts(css("main .status")) == ["Logged", "Accepted", "Accepted"]
    expect tab.count(css("dialog, main button")) == 0
    expect ann.client.send(Server.passage_views.list()).size == 1
    tab.click("See the passage")
    expect tab.texts(css(".crew a")) == ["Ann", "Bo"]
    expect tab.texts(css(".stats dd"))[1..]
      == if is_corrected { ["Mar 1, 2027", "90"] } else { ["Mar 3, 2027", "1,700"] }

    press_delete_passage(tab)
    tab.visit("/deliveries/{job.id}")
    expect tab.texts(css(".facts .status")) == ["Canceled"]
      and not tab.is_visible("See the passage")
  })
}

// ## As a passage that's there already

fn submit_log(tab: BrowserTab, dates: Voyage? = none) {
  tab.click("Log delivery")
  if dates is some(it) { type_dates(tab, "{it.departed}", "{it.arrived}") }
  tab.click("Log passage")
}

fn offered(tab: BrowserTab) -> List<Text> { tab.texts(css("dialog .clashes li div > *")) }

fn choose(tab: BrowserTab) { tab.click(css("dialog .clashes button")) }

test "the skipper chooses the passage that she logged the ordinary way, which stays as it is"
    with scenarios, test_tabs {
  set_time_limit(2m)
  play(() => {
    firm = sample_firm()
    (job, anika, lerato, reader) = (crewed_petrel(firm), firm.anika, firm.lerato, firm.tom.client)
    wait_days(23)
    id = log_passage(anika, [lerato], Voyage { ..petrel(), miles: 1_760 })
    confirm(lerato, id)
    (passage, entries) = (Server.passage_views.one(id), Server.logbook.page(none, none))
    (crew, logbook) = (reader.send(passage).crew, reader.send(entries))

    tab = anika.client.open_tab("/deliveries/{job.id}")
    submit_log(tab)
    expect offered(tab)
      == ["Petrel, Cape Town to St Helena", "Mar 10, 2027 to Mar 24, 2027 · 1,760 nm"]
    tab.click(each("Cancel", "None of these"))
    expect job.standing() == :ready
    tab.press("escape")
    submit_log(tab)
    choose(tab)
    expect tab.texts(css(".facts .status")) == ["Logged"] and tab.count(css("dialog")) == 0

    for is_restarted in [false, true] {
      if is_restarted { restart() }
      expect job.standing() == :logged and job.card().passage_id == id
      for sailor in [copy anika, copy lerato, copy firm.zanele] {
        expect sailor.client.send(Server.home.agenda()).deliveries.is_empty()
      }

      expect reader.send(Server.passage_views.list()).size == 5 + 1
      expect miles_of(anika) == 9_960 and miles_of(lerato) == 4_470
      expect reader.send(passage).crew == crew and reader.send(entries) == logbook
    }
  })
}

test "only the skipper chooses a passage, once she has confirmed it, and for just one delivery"
    with scenarios, test_tabs {
  set_time_limit(2m)
  play(() => {
    firm = sample_firm()
    (job, anika) = (crewed_petrel(firm), firm.anika)
    wait_days(23)
    id = log_passage(firm.lerato, [anika], petrel())
    for other in [copy firm.manager, copy firm.lerato] {
      expect job.link(other, id) fails e and e.message.contains("the skipper's place")
    }

    expect job.link(anika, id) fails e and e.message.contains("that you've confirmed")
    confirm(anika, id)
    tab = anika.client.open_tab("/deliveries/{job.id}")
    submit_log(tab)
    choose(tab)
    expect job.standing() == :logged

    skua = plan_job(firm.manager, run_of("Skua", "03-25", "03-30"))
    skua.book(0, anika)
    tab.close()
    wait_days(6)
    later = anika.client.open_tab("/deliveries/{skua.id}")
    submit_log(later, petrel())
    expect later.has_text(css("dialog"), "You were aboard Petrel then")
      and offered(later).is_empty()
    expect skua.link(anika, id) fails e and e.message.contains("belongs to another delivery")
    expect skua.standing() == :ready
  })
}

test "a delivery keeps its planned dates, and is canceled when the chosen passage is deleted"
    with scenarios, test_tabs {
  set_time_limit(2m)
  play(() => {
    firm = sample_firm()
    job = crewed_petrel(firm)
    wait_days(25)
    id = log_passage(firm.anika, [firm.lerato], run_of("Petrel", "03-12", "03-26"))
    tab = firm.anika.client.open_tab("/deliveries/{job.id}")
    submit_log(tab)
    choose(tab)
    expect job.standing() == :logged and job.card().voyage == petrel()

    tab.click("See the passage")
    expect tab.address() == "/passages/{id}"
    press_delete_passage(tab)
    expect job.standing() == :canceled
    job.restore()
    expect job.standing() == :ready and job.card().passage_id is none
  })
}

test "a skipper can come off the shipmate's passage that she chose, and the delivery stays logged"
    with scenarios, test_tabs {
  set_time_limit(2m)
  play(() => {
    firm = sample_firm()
    (job, anika) = (crewed_petrel(firm), firm.anika)
    wait_days(23)
    id = sail_on([firm.lerato, anika], petrel())
    job.link(anika, id)
    expect miles_of(anika) == 9_900

    tab = anika.client.open_tab("/passages/{id}")
    tab.click("I wasn't aboard")
    tab.click("Come off")
    expect miles_of(anika) == 8_200
    expect job.standing() == :logged and job.card().passage_id == id
    delete_passage(firm.lerato, id)
    expect job.standing() == :canceled
  })
}

test "None of these goes back to the form, with the corrections as they were typed"
    with scenarios, test_tabs {
  play(() => {
    (manager, ann, sailed) = (the_manager(), hand("Ann", :ocean_skipper), Days.early.voyage("Skua"))
    (job, _) = (skippered(manager, ann), log_passage(ann, [], sailed))
    tab = ann.client.open_tab("/deliveries/{job.id}")
    submit_log(tab, sailed)
    expect tab.has_text(css("dialog hgroup"), "You were already at sea on those dates.")
    expect not tab.is_visible("Log passage")
    tab.click("None of these")
    expect tab.has_text(css("dialog hgroup"), "Correct whatever didn't go as planned.")
    expect tab.value("Departed") == "2027-02-01" and offered(tab).is_empty()

    type_dates(tab, "2027-02-20", "2027-02-22")
    tab.click("Log passage")
    expect job.standing() == :logged and tab.count(css("dialog")) == 0
  })
}

test "a yacht that came in early is offered its passage before the planned arrival"
    with scenarios, test_tabs {
  play(() => {
    (manager, ann) = (the_manager(), hand("Ann", :ocean_skipper))
    job = plan_job(manager, petrel())
    job.book(0, ann)
    wait_days(20)
    id = log_passage(ann, [], run_of("Petrel", "03-10", "03-21"))
    tab = ann.client.open_tab("/deliveries/{job.id}")
    submit_log(tab)
    expect tab.is_focused("None of these")
    choose(tab)
    expect job.card().passage_id == id
  })
}

test "of two deliveries that are given one passage at the same moment, just one is logged"
    with scenarios {
  play(() => {
    (manager, ann) = (the_manager(), hand("Ann", :ocean_skipper))
    jobs = [skippered(manager, ann), plan_job(manager, petrel())]
    jobs[1].book(0, ann)
    id = sail([ann])
    requests = jobs.map(job => job.linking(id))
    simulate(only: [], () => {
      statuses = tasks.map_index(2, i => ann.client.post_call(requests[i]).status())
      expect statuses.sorted() == [200, 400]
      expect jobs.count(job => job.standing() is :logged) == 1
    })
  })
}

test "a passage is chosen once if the reply is lost, and not if it or the delivery has changed"
    with scenarios, test_tabs {
  play(() => {
    (manager, ann, sailed) = (the_manager(), hand("Ann", :ocean_skipper), Days.early.voyage("Skua"))
    (job, id) = (skippered(manager, ann), log_passage(ann, [], sailed))
    tab = ann.client.open_tab("/deliveries/{job.id}")
    submit_log(tab, sailed)
    tab.set_network(:late_request(20s))
    choose(tab)
    if each(false, true) {
      job.cancel()
      job.restore()
    } else {
      change = Edit.of(sailed, Voyage { ..sailed, miles: 90 })
      _ = correct_passage(manager, id, change)
    }

    wait(2m)
    expect job.standing() == :ready and says_it_has_changed(tab)
    tab.set_network(:lost_reply(1))
    choose(tab)
    wait(2m)
    expect job.card().passage_id == id and tab.count(css("dialog")) == 0
    expect not says_it_has_changed(tab) and not tab.screen().contains("already")
  })
}

// Days of February, chosen so that they touch and overlap in each way.
table Days   | from: Int | to: Int {
  early      | 1         | 5
  late       | 5         | 9
  across     | 4         | 6
  changeover | 5         | 5
  throughout | 1         | 22
  apart      | 20        | 22
}

fn Days.voyage(self, yacht: Str) -> Voyage {
  run_of(yacht, "02-{@from.zero_pad(2)}", "02-{@to.zero_pad(2)}")
}

fn Days.clashes_with(self, other: Days) -> Bool {
  self == other or not (@to <= other.from or other.to <= @from)
}

// What a passage is to the skipper.
type Part = logged | confirmed | only_named | delivered

data Record { id: Text, yacht: Text, days: Days, part: Part }

// Makes each passage that she's free for.
fn sail_before(manager: Hand, skipper: Hand, wanted: [(Days, Part)]) -> List<Record> {
  var made = List<Record>()
  for number, (days, part) in wanted {
    if made.any(it => it.part is not :only_named and it.days.clashes_with(days)) { continue }
    voyage = days.voyage("Yacht {number}")
    id = match part {
      :logged => log_passage(skipper, [], voyage)
      :confirmed | :only_named => log_passage(hand("Mate{number}"), [skipper], voyage)
      :delivered => {
        job = skippered(manager, skipper)
        job.log(skipper, voyage)
        job.card().passage_id else panic("it was logged")
      }
    }

    if part is :confirmed { confirm(skipper, id) }
    made.push(Record { id, yacht: voyage.yacht, days, part })
  }

  made
}

test "whatever a skipper has sailed, Log delivery works, or offers just the passages that could be it" (
  earlier: [(Days, Part); 3],
  days: Days,
  pick: u8,
) with scenarios, test_tabs {
  set_time_limit(2m)
  play(() => {
    (manager, ann) = (the_manager(), hand("Ann", :ocean_skipper))
    made = sail_before(manager, ann, earlier)
    clashes = made.filter(it => it.part is not :only_named and it.days.clashes_with(days))
    choices = clashes
      .filter(it => it.part is not :delivered)
      .sorted_by(it => (it.days.to, it.days.from))
      .reversed()
    job = skippered(manager, ann)
    tab = ann.client.open_tab("/deliveries/{job.id}")
    submit_log(tab, days.voyage("Petrel"))
    expect job.standing() == if clashes.is_empty() { :logged } else { :ready }
    expect tab.texts(css("dialog .clashes li span"))
      == choices.map(it => "{it.yacht}, Cape Town to St Helena")
    if not choices.is_empty() {
      at = Int(pick) % choices.size
      tab.click(css("dialog .clashes li:nth-child({at + 1}) button"))
      expect job.card().passage_id == choices[at].id
    } else if not clashes.is_empty() {
      expect tab.has_text(css("dialog"), "Nobody is on two passages at once")
    }

    expect ann.client.send(Server.passage_views.list()).size
      == made.size + if clashes.is_empty() { 1 } else { 0 }
  })
}
