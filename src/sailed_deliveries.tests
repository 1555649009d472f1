// Logging a delivery as a passage that's there already.
import test_tabs { BrowserTab, css }
import server/scenarios { kill, start }
import ./arrivals { miles_of }
import ./firm { confirm, delete_passage, Hand, hand, log_passage, the_manager }
import ./fleet { crewed_petrel, Job, petrel, plan_job, run_of, wait_days }
import ./home
import ./logbook
import ./main { play }
import ./passage_views
import ./rows { Voyage }
import ./sample { sample_firm }

fn submit_log(tab: BrowserTab, dates: Voyage? = none) {
  tab.click("Log delivery")
  if dates is some(it) {
    tab.type("Departed", "{it.departed}")
    tab.type("Arrived", "{it.arrived}")
  }

  tab.click("Log passage")
}

fn offered(tab: BrowserTab) -> List<Text> { tab.texts(css("dialog .clashes li div > *")) }

fn choose(tab: BrowserTab) { tab.click(css("dialog .clashes button")) }

test "the skipper chooses the passage that she logged the ordinary way, which stays as it is"
    with scenarios, test_tabs {
  set_time_limit(2m)
  play(() => {
    firm = sample_firm()
    (job, anika, lerato, reader) = (crewed_petrel(firm), firm.anika, firm.lerato, firm.tom.client)
    wait_days(23)
    id = log_passage(anika, [lerato], Voyage { ..petrel(), miles: 1_760 })
    confirm(lerato, id)
    (passage, entries) = (Server.passage_views.one(id), Server.logbook.page(none, none))
    (crew, logbook) = (reader.send(passage).crew, reader.send(entries))

    tab = anika.client.open_tab("/deliveries/{job.id}")
    submit_log(tab)
    expect offered(tab)
      == ["Petrel, Cape Town to St Helena", "Mar 10, 2027 to Mar 24, 2027 · 1,760 nm"]
    tab.click(each("Cancel", "None of these"))
    expect job.standing() == :ready
    tab.press("escape")
    submit_log(tab)
    choose(tab)
    expect tab.texts(css(".facts .status")) == ["Logged"] and tab.count(css("dialog")) == 0

    for is_restarted in [false, true] {
      if is_restarted {
        kill()
        start([])
      }

      expect job.standing() == :logged and job.card().passage_id == id
      for sailor in [copy anika, copy lerato, copy firm.zanele] {
        expect sailor.client.send(Server.home.agenda()).deliveries.is_empty()
      }

      expect reader.send(Server.passage_views.list()).size == 5 + 1
      expect miles_of(anika) == 9_960 and miles_of(lerato) == 4_470
      expect reader.send(passage).crew == crew and reader.send(entries) == logbook
    }
  })
}

test "a delivery keeps its planned dates, and is canceled when the chosen passage is deleted"
    with scenarios, test_tabs {
  set_time_limit(2m)
  play(() => {
    firm = sample_firm()
    job = crewed_petrel(firm)
    wait_days(25)
    id = log_passage(firm.anika, [firm.lerato], run_of("Petrel", "03-12", "03-26"))
    tab = firm.anika.client.open_tab("/deliveries/{job.id}")
    submit_log(tab)
    choose(tab)
    expect job.standing() == :logged and job.card().voyage == petrel()

    tab.click("See the passage")
    expect tab.address() == "/passages/{id}"
    tab.click("Delete")
    tab.click("Delete passage")
    expect job.standing() == :canceled
    job.restore()
    expect job.standing() == :ready and job.card().passage_id is none
  })
}

// Days of February, chosen so that they touch and overlap in each way.
table Days   | from: Int | to: Int {
  early      | 1         | 5
  late       | 5         | 9
  across     | 4         | 6
  changeover | 5         | 5
  throughout | 1         | 22
  apart      | 20        | 22
}

fn Days.voyage(self, yacht: Str) -> Voyage {
  run_of(yacht, "02-{@from.zero_pad(2)}", "02-{@to.zero_pad(2)}")
}

fn Days.clashes_with(self, other: Days) -> Bool {
  self == other or not (@to <= other.from or other.to <= @from)
}

// What a passage is to the skipper.
type Part = logged | confirmed | only_named | delivered

data Record { id: Text, yacht: Text, days: Days, part: Part }

// Makes each passage that she's free for.
fn sail_before(manager: Hand, skipper: Hand, wanted: [(Days, Part)]) -> List<Record> {
  var made = List<Record>()
  for number, (days, part) in wanted {
    if made.any(it => it.part is not :only_named and it.days.clashes_with(days)) { continue }
    voyage = days.voyage("Yacht {number}")
    id = match part {
      :logged => log_passage(skipper, [], voyage)
      :confirmed | :only_named => log_passage(hand("Mate{number}"), [skipper], voyage)
      :delivered => {
        job = skippered(manager, skipper)
        job.log(skipper, voyage)
        job.card().passage_id else panic("it was logged")
      }
    }

    if part is :confirmed { confirm(skipper, id) }
    made.push(Record { id, yacht: voyage.yacht, days, part })
  }

  made
}

fn skippered(manager: Hand, skipper: Hand) -> Job {
  job = plan_job(manager, run_of("Petrel", "03-01", "03-01"))
  job.book(0, skipper)
  job
}

test "whatever a skipper has sailed, Log delivery works, or offers just the passages that could be it" (
  earlier: [(Days, Part); 3],
  pick: u8,
) with scenarios, test_tabs {
  set_time_limit(2m)
  play(() => {
    (manager, ann, days) = (the_manager(), hand("Ann", :ocean_skipper), each(Days.all))
    made = sail_before(manager, ann, earlier)
    clashes = made.filter(it => it.part is not :only_named and it.days.clashes_with(days))
    choices = clashes
      .filter(it => it.part is not :delivered)
      .sorted_by(it => (it.days.to, it.days.from))
      .reversed()
    job = skippered(manager, ann)
    tab = ann.client.open_tab("/deliveries/{job.id}")
    submit_log(tab, days.voyage("Petrel"))
    expect job.standing() == if clashes.is_empty() { :logged } else { :ready }
    expect tab.texts(css("dialog .clashes li span"))
      == choices.map(it => "{it.yacht}, Cape Town to St Helena")
    if not choices.is_empty() {
      at = Int(pick) % choices.size
      tab.click(css("dialog .clashes li:nth-child({at + 1}) button"))
      expect job.card().passage_id == choices[at].id
    } else if not clashes.is_empty() {
      expect tab.has_text(css("dialog"), "Nobody is on two passages at once")
    }

    expect ann.client.send(Server.passage_views.list()).size
      == made.size + if clashes.is_empty() { 1 } else { 0 }
  })
}
