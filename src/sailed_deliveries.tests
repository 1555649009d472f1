// Logging a delivery as a passage that's there already.
import test_tabs { BrowserTab, css }
import server/scenarios { kill, start }
import ./arrivals { miles_of }
import ./firm { confirm, delete_passage, Hand, log_passage }
import ./fleet { crewed_petrel, Job, petrel, run_of, wait_days }
import ./home
import ./logbook
import ./main { play }
import ./passage_views
import ./rows { Voyage }
import ./sample { sample_firm }

fn submit_log(tab: BrowserTab, dates: Voyage? = none) {
  tab.click("Log delivery")
  if dates is some(it) {
    tab.type("Departed", "{it.departed}")
    tab.type("Arrived", "{it.arrived}")
  }

  tab.click("Log passage")
}

fn offered(tab: BrowserTab) -> List<Text> { tab.texts(css("dialog .clashes li div > *")) }

fn choose(tab: BrowserTab) { tab.click(css("dialog .clashes button")) }

test "the skipper chooses the passage that she logged the ordinary way, which stays as it is"
    with scenarios, test_tabs {
  set_time_limit(2m)
  play(() => {
    firm = sample_firm()
    (job, anika, lerato, reader) = (crewed_petrel(firm), firm.anika, firm.lerato, firm.tom.client)
    wait_days(23)
    id = log_passage(anika, [lerato], Voyage { ..petrel(), miles: 1_760 })
    confirm(lerato, id)
    (passage, entries) = (Server.passage_views.one(id), Server.logbook.page(none, none))
    (crew, logbook) = (reader.send(passage).crew, reader.send(entries))

    tab = anika.client.open_tab("/deliveries/{job.id}")
    submit_log(tab)
    expect offered(tab)
      == ["Petrel, Cape Town to St Helena", "Mar 10, 2027 to Mar 24, 2027 · 1,760 nm"]
    tab.click(each("Cancel", "None of these"))
    expect job.standing() == :ready
    tab.press("escape")
    submit_log(tab)
    choose(tab)
    expect tab.texts(css(".facts .status")) == ["Logged"] and tab.count(css("dialog")) == 0

    for is_restarted in [false, true] {
      if is_restarted {
        kill()
        start([])
      }

      expect job.standing() == :logged and job.card().passage_id == id
      for sailor in [copy anika, copy lerato, copy firm.zanele] {
        expect sailor.client.send(Server.home.agenda()).deliveries.is_empty()
      }

      expect reader.send(Server.passage_views.list()).size == 5 + 1
      expect miles_of(anika) == 9_960 and miles_of(lerato) == 4_470
      expect reader.send(passage).crew == crew and reader.send(entries) == logbook
    }
  })
}

test "a delivery keeps its planned dates, and is canceled when the chosen passage is deleted"
    with scenarios, test_tabs {
  set_time_limit(2m)
  play(() => {
    firm = sample_firm()
    job = crewed_petrel(firm)
    wait_days(25)
    id = log_passage(firm.anika, [firm.lerato], run_of("Petrel", "03-12", "03-26"))
    tab = firm.anika.client.open_tab("/deliveries/{job.id}")
    submit_log(tab)
    choose(tab)
    expect job.standing() == :logged and job.card().voyage == petrel()

    tab.click("See the passage")
    expect tab.address() == "/passages/{id}"
    tab.click("Delete")
    tab.click("Delete passage")
    expect job.standing() == :canceled
    job.restore()
    expect job.standing() == :ready and job.card().passage_id is none
  })
}
