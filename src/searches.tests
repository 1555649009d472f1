// A table's search goes by what its rows show.
import test_tabs { BrowserTab, css }
import server/scenarios { wait }
import ./firm { up_to_date }
import ./fleet { crewed_petrel, mark_as_left }
import ./main { play }
import ./people
import ./sample { Firm, sample_firm }

// Ann Smit is invited, and Zanele has left, which puts Petrel at risk.
fn firm_with_changes() -> Firm {
  firm = sample_firm()
  _ = crewed_petrel(firm)
  _ = firm.manager.client.send(
    Server.people.invite(up_to_date(), "Ann Smit", "ann@example.com", :sailor)
  )
  mark_as_left(firm.manager, firm.zanele.id)
  firm
}

fn search(tab: BrowserTab, words: Str) {
  tab.type("Search", words)
  wait(1s)
}

// The first word of each row that's found.
fn found(tab: BrowserTab, words: Str) -> List<Text> {
  search(tab, words)
  tab.texts(css("tbody .two-lines")).map(it => Text(it.cut(' ').0)).sorted()
}

test "a search finds a status, a level or a date as it's shown" with scenarios, test_tabs {
  set_time_limit(2m)
  play(() => {
    tab = firm_with_changes().manager.client.open_tab("/people")
    expect found(tab, "Invited") == ["Ann"] and found(tab, "Has left") == ["Zanele"]
    expect found(tab, "Active")
      == ["Anika", "Lerato", "Marike", "Pieter", "Sipho", "Thandi", "Tom", "Yusuf"]
    tab.visit("/crew")
    expect found(tab, "Unrated") == ["Ann", "Marike"]
    expect found(tab, "Appointed") == ["Pieter", "Thandi", "Yusuf"]
    tab.visit("/deliveries")
    for words in ["Mar 24", "Mar 10", "At risk"] {
      search(tab, words)
      expect tab.texts(css("tbody a")) == ["Petrel"]
    }
  })
}
