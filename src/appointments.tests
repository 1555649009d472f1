import test_tabs { css, role }
import server/scenarios
import ./firm { appoint, hand, level_of, mark_as_left, the_manager }
import ./main { play }
import ./sample { sample_firm }

test "a manager makes, changes and ends an appointment" with scenarios {
  play(() => {
    ann = hand("Ann")
    expect level_of(ann) is none
    appoint(ann, :ocean_skipper)
    expect level_of(ann) == :ocean_skipper
    appoint(ann, :deckhand)
    expect level_of(ann) == :deckhand
    appoint(ann, none)
    expect level_of(ann) is none
  })
}

test "a sailor can't appoint, and a manager can't appoint themselves" with scenarios {
  play(() => {
    (manager, ann, bo) = (the_manager(), hand("Ann", :ocean_skipper), hand("Bo"))
    about_bo = Seen.of(manager.client.send(Server.appointments.decision(bo.id)))
    expect ann.client.send(Server.appointments.set(about_bo, :deckhand)) fails e
      and e.kind is :forbidden
    expect appoint(manager, :deckhand) fails e and e.message.contains("can't appoint yourself")
  })
}

test "an appointment isn't overwritten from a screen that's out of date" with scenarios {
  play(() => {
    (manager, ann) = (the_manager().client, hand("Ann"))
    stale = Seen.of(manager.send(Server.appointments.decision(ann.id)))
    appoint(ann, :coastal_skipper)
    expect manager.send(Server.appointments.set(stale, :deckhand)) fails e
      and e.code == "changed_elsewhere"
    expect level_of(ann) == :coastal_skipper
  })
}

test "someone who has left can lose an appointment, but can't be given one" with scenarios {
  play(() => {
    (manager, ann) = (the_manager(), hand("Ann", :deckhand))
    mark_as_left(manager, ann.id)
    expect appoint(ann, :ocean_skipper) fails e and e.message.contains("has left")
    appoint(ann, none)
    expect manager.client.send(Server.appointments.list()).is_empty()
  })
}

// ## Through the page

test "a manager sees what an appointment will do, makes it and ends it" with scenarios, test_tabs {
  play(() => {
    (ann, tab) = (hand("Ann"), the_manager().client.open_tab("/appointments"))
    tab.type("Appoint someone", "an")
    tab.click(role(:option, "Ann"))
    tab.click("Coastal skipper")
    tab.type("Reason (optional)", "Ten years with the firm")
    expect tab.texts(css(".shifts li")) == ["Ann: Unrated → Coastal skipper"]
    tab.click("Save appointment")
    expect level_of(ann) == :coastal_skipper
    expect tab.texts(css("tbody small")) == ["Ten years with the firm", "by Manager"]

    as_ann = ann.client.open_tab("/appointments")
    expect as_ann.texts(css("tbody .level-tag")) == ["Coastal skipper"]
    expect not as_ann.is_visible("Change Ann's appointment")
      and not as_ann.is_visible("Appoint someone")

    tab.click("Change Ann's appointment")
    tab.click("No appointment")
    tab.click("End appointment")
    expect level_of(ann) is none
  })
}

test "each appointment shows how many other levels rest on it" with scenarios, test_tabs {
  play(() => {
    firm = sample_firm()
    tab = firm.tom.client.open_tab("/appointments")
    expect tab.texts(css("tbody a")) == ["Pieter van Wyk", "Thandi Mokoena", "Yusuf Abrahams"]
    expect tab.texts(css("tbody td:nth-child(4)")) == ["4", "4", "3"]

    // Anika is an ocean skipper by references, so nothing rests on this appointment. But with it,
    // Tom would stay a deckhand without Pieter.
    appoint(firm.anika, :deckhand)
    tab.reload()
    expect tab.texts(css("tbody .level-tag"))
      == ["Ocean skipper", "Ocean skipper", "Coastal skipper", "Deckhand"]
    expect tab.texts(css("tbody td:nth-child(4)")) == ["3", "4", "3", "0"]
  })
}
