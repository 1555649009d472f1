// A table's search goes by what its rows show.
import test_tabs { BrowserTab, css, open_blank_tab }
import text_search
import server/scenarios { wait }
import ./account { joined, play_with_newcomers, sign_in_by_form }
import ./firm { invite, mark_as_left, newcomer, signed_in_hand }
import ./fleet { crewed_petrel }
import ./main { play }
import ./sample { Firm, sample_firm }

// Ann Smit is invited, and Zanele has left, which puts Petrel at risk.
fn firm_with_changes() -> Firm {
  firm = sample_firm()
  _ = crewed_petrel(firm)
  _ = invite(firm.manager, "Ann Smit", "ann@example.com")
  mark_as_left(firm.manager, firm.zanele.id)
  firm
}

fn search(tab: BrowserTab, words: Str) {
  tab.type("Search", words)
  wait(1s)
}

// The first word of each row.
fn first_words(tab: BrowserTab) -> List<Text> {
  tab.texts(css("tbody .two-lines")).map(it => Text(it.cut(' ').0))
}

fn found(tab: BrowserTab, words: Str) -> List<Text> {
  search(tab, words)
  first_words(tab).sorted()
}

test "a search finds a status, a level or a date as it's shown" with scenarios, test_tabs {
  set_time_limit(2m)
  play(() => {
    tab = firm_with_changes().manager.client.open_tab("/people")
    expect found(tab, "Invited") == ["Ann"] and found(tab, "Has left") == ["Zanele"]
    expect found(tab, "Active")
      == ["Anika", "Lerato", "Marike", "Pieter", "Sipho", "Thandi", "Tom", "Yusuf"]
    tab.visit("/crew")
    expect found(tab, "Unrated") == ["Ann", "Marike"]
    expect found(tab, "Appointed") == ["Pieter", "Thandi", "Yusuf"]
    tab.visit("/deliveries")
    for words in ["Mar 24", "Mar 10", "At risk", "2027-03-10"] {
      search(tab, words)
      expect tab.texts(css("tbody a")) == ["Petrel"]
    }
  })
}

test "a newcomer who was turned away is found by that, and let in as a sailor"
    with scenarios, test_tabs {
  set_time_limit(2m)
  play_with_newcomers(() => {
    (marike, _) = (sample_firm().manager, newcomer("Wes"))
    office = marike.client.open_tab("/people")
    office.click("Turn wes@example.com away")
    expect found(office, "Turned away") == ["Wes"]
    expect office.texts(css("tbody button")) == ["Let in"]
    office.click("Let wes@example.com in")

    home = signed_in_hand("Wes").client.open_tab("/", browser: "wes")
    expect home.has_text(css("hgroup"), "Your level: Unrated.")
    expect home.is_visible("Crew") and not home.is_visible("People")
  })
}

test "a search takes a number without its comma, or two words, and its rows can be sorted"
    with scenarios, test_tabs {
  set_time_limit(2m)
  play(() => {
    tab = sample_firm().tom.client.open_tab("/crew")
    expect found(tab, "8200") == ["Anika"] and found(tab, "appointed ocean") == ["Pieter", "Thandi"]
    search(tab, "skipper")
    tab.click(css("th button", text: "Miles"))
    expect first_words(tab) == ["Yusuf", "Sipho", "Pieter", "Thandi", "Anika"]
  })
}

// What each row shows, apart from its buttons and its avatar's initials.
fn rows_of(tab: BrowserTab) -> List<Text> {
  var rows = List<Text>()
  for at, whole in tab.texts(css("tbody tr:has(.two-lines)")) {
    row = "tbody tr:nth-child({at + 1})"
    var shown = whole
    for left_out in tab.texts(css("{row} button, {row} .avatar")) {
      shown = shown.replace(left_out, "")
    }

    rows.push(shown)
  }

  rows
}

// The rows have these, or have them in their buttons, and some that do don't show them.
const unshown: [Str] = [
  "active", "Town", "true", "false", "none", "at_risk", "ocean_skipper", "Make", "Change",
]

test "each word in any table finds the rows that show it, and no others" with scenarios, test_tabs {
  set_time_limit(5m)
  play(() => {
    _ = (firm_with_changes(), joined("Wes"))
    address =
      each("/people", "/crew?with_leavers=true", "/appointments", "/passages", "/deliveries")

    // It's the day before there, and an appointment shows its date in Cape Town.
    tab = open_blank_tab()
    tab.set_time_zone("Pacific/Honolulu")
    tab.visit(address)
    sign_in_by_form(tab, "manager", "a-password")
    rows = rows_of(tab)
    words = Set.of(
      rows.flat_map(row => row.words().list().map(it => Text(it)))
        + (unshown + ["Feb"]).map(it => Text(it))
    )
    for word in words {
      search(tab, word)
      (showing, listed) = (rows.filter(row => text_search.contains(row, word)), rows_of(tab))

      // Digits may also find a date as 2027-03-10, or a number without its comma.
      if word.bytes.any(it => it.is_digit()) {
        expect (word, showing.filter(row => not listed.has(row))) == (word, [])
      } else {
        expect (word, listed) == (word, showing)
      }
    }
  })
}
