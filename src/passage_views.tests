import test_tabs { BrowserTab, css, role }
import server/scenarios { becomes_true, wait }
import ./account { sign_in_by_form }
import ./firm { confirm, hand, log_passage, voyage }
import ./main { play }
import ./presses { pick, press_delete_passage, type_dates, type_voyage }

fn to_st_helena() -> Voyage {
  Voyage { ..voyage("2027-01-04", "2027-01-17", miles: 1_700), destination: "St Helena" }
}

test "a sailor logs a passage, and a shipmate confirms it" with scenarios, test_tabs {
  play(() => {
    (ann, bo, _) = (hand("Ann"), hand("Bo", :watch_leader), hand("Cy"))
    tab = ann.client.open_tab("/log-passage")
    type_voyage(tab, to_st_helena())
    tab.type("Shipmates", "b")
    tab.click(role(:option, "Bo"))
    tab.click("Log passage")
    expect tab.texts(css("h1")) == ["Cape Town to St Helena"]
    expect tab.texts(css(".stats dd")) == ["Jan 4, 2027", "Jan 17, 2027", "1,700"]
    tab.type("Add a shipmate", "c")
    tab.click(role(:option, "Cy"))
    expect tab.texts(css(".crew a")) == ["Bo", "Ann", "Cy"]
    expect tab.texts(css(".crew .level-tag")) == ["Watch leader", "Unrated", "Unrated"]
    expect tab.count(css(".crew .status")) == 2
    tab.click("Remove Cy")

    bo.client.open_tab(tab.address()).click("I was aboard Petrel")
    expect becomes_true(15s, () => tab.count(css(".crew .status")) == 0)
    expect tab.texts(css(".crew a")) == ["Bo", "Ann"]
    expect not tab.is_visible("Delete") and not tab.is_visible("Correct")
  })
}

test "what was typed comes back after a reload, even if a shipmate was picked"
    with scenarios, test_tabs {
  play(() => {
    (tom, _) = (hand("Tom"), hand("Sipho"))
    tab = tom.client.open_tab("/log-passage")
    typing = [
      ("Yacht", "Petrel"), ("Nautical miles", "800"), ("From", "Cape Town"), ("To", "Durban"),
    ]
    for (label, text) in typing { tab.type(label, text) }
    tab.type("Shipmates", "s")
    tab.click(role(:option, "Sipho"))
    tab.reload()
    for (label, text) in typing { expect tab.value(label) == text }
  })
}

// All that can be done with the shipmates field.
type Picking = untouched | searched | clicked | keyed | two_picked | removed

fn use_picker(tab: BrowserTab, picking: Picking) {
  match picking {
    :untouched => {}
    :searched => tab.type("Shipmates", "b")
    :clicked => pick(tab, "Shipmates", "Bo")
    :keyed => {
      tab.type("Shipmates", "b")
      for key in ["down", "enter"] { tab.press_in("Shipmates", key) }
    }
    :two_picked => for name in ["Bo", "Cy"] { pick(tab, "Shipmates", name) }
    :removed => {
      pick(tab, "Shipmates", "Bo")
      tab.click("Remove: Bo")
    }
  }
}

test "whatever was done with the shipmates, a passage can be finished after a reload or Back"
    with scenarios, test_tabs {
  set_time_limit(2m)
  play(() => {
    tab = ["Ann", "Bo", "Cy", "Di"].map(name => hand(name))[0].client.open_tab("/log-passage")
    (picking, is_picked_first) = (each(Picking.all), each(false, true))
    if is_picked_first { use_picker(tab, picking) }
    type_voyage(tab, to_st_helena())
    if not is_picked_first { use_picker(tab, picking) }
    is_reloaded = each(true, false)
    if is_reloaded {
      tab.reload()
    } else {
      tab.click("Logbook")
      tab.back()
    }

    expect tab.value("Yacht") == "Petrel"
    pick(tab, "Shipmates", "Di")
    tab.click("Log passage")
    expect tab.texts(css("h1")) == ["Cape Town to St Helena"]
    expect tab.texts(css(".stats dd")) == ["Jan 4, 2027", "Jan 17, 2027", "1,700"]
    expect tab.texts(css(".crew a")) == ["Ann", "Di"]
  })
}

test "the form is blank after Cancel, after logging the passage, and for the next person"
    with scenarios, test_tabs {
  play(() => {
    (tab, _) = (hand("Ann").client.open_tab("/log-passage"), hand("Bo"))
    type_voyage(tab, to_st_helena())
    pick(tab, "Shipmates", "Bo")
    button = each("Cancel", "Log passage", "Sign out")
    tab.click(button)
    if button == "Sign out" { sign_in_by_form(tab, "Bo", "a-password") }
    tab.visit("/log-passage")
    expect tab.value("Yacht") == "" and not tab.screen().contains("Petrel")
  })
}

test "a mistaken date is explained, and what was typed stays" with scenarios, test_tabs {
  play(() => {
    tab = hand("Ann").client.open_tab("/log-passage")
    type_voyage(tab, to_st_helena())
    for (departed, arrived, message) in [
      ("2027-01-17", "2027-01-04", "A passage can't arrive before it leaves."),
      ("2025-01-04", "2027-01-17", "A passage can't last more than a year."),
      ("2027-02-20", "2027-03-09", "Log a passage once it has arrived."),
    ] {
      type_dates(tab, departed, arrived)
      tab.click("Log passage")
      expect tab.has_text(css("form"), message) and tab.value("Yacht") == "Petrel"
    }
  })
}

test "a passage is logged once, whatever the network does" with scenarios, test_tabs {
  play(() => {
    ann = hand("Ann")
    tab = ann.client.open_tab("/log-passage")
    type_voyage(tab, to_st_helena())
    tab.set_network(each(:lost_request(1), :lost_reply(1)))
    tab.click("Log passage")
    wait(45s)
    expect ann.client.send(Server.passage_views.list()).size == 1
    expect tab.texts(css("h1")) == ["Cape Town to St Helena"]
  })
}

test "its logger corrects a passage, and deletes it" with scenarios, test_tabs {
  play(() => {
    ann = hand("Ann")
    tab = ann.client.open_tab(
      "/passages/{log_passage(ann, [], voyage("2027-01-04", "2027-01-20"))}"
    )
    tab.click("Correct")
    tab.type("To", "Maputo")
    tab.click("Save")
    expect tab.texts(css("h1")) == ["Cape Town to Maputo"]
    press_delete_passage(tab)
    expect tab.address() == "/passages" and tab.is_visible("There are no passages here yet.")
  })
}

test "the list has the latest arrival first, with those who confirmed" with scenarios, test_tabs {
  play(() => {
    (ann, bo) = (hand("Ann"), hand("Bo"))
    confirm(bo, log_passage(ann, [bo], voyage("2027-02-04", "2027-02-10", miles: 1_200)))
    _ = log_passage(ann, [bo], voyage("2027-01-04", "2027-01-20"))
    tab = bo.client.open_tab("/passages")
    expect tab.texts(css("tbody td:not(:first-child)"))
      == ["Ann, Bo", "Feb 10, 2027", "1,200", "Ann", "Jan 20, 2027", "800"]
    tab.click("Only mine")
    expect tab.texts(css("tbody td:nth-child(2)")) == ["Ann, Bo"]
  })
}
