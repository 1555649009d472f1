import calls { Edit }
import test_tabs { css }
import server/scenarios { becomes_true, wait }
import ./firm {
  appoint, Hand, hand, level_of, log_passage, reword, sail, the_manager, vouch, voyage,
}
import ./logbook
import ./main { play }
import ./passage_views
import ./profiles
import ./references { Words }

test "a skipper vouches up to their own level, and sees first what it will do"
    with scenarios, test_tabs {
  play(() => {
    (ann, bo, cy) = (hand("Ann", :coastal_skipper), hand("Bo", :watch_leader), hand("Cy"))
    passage = sail([ann, bo, cy])
    _ = vouch(bo, cy, passage, :watch_leader, "Keeps a good log")
    tab = ann.client.open_tab("/passages/{passage}")
    expect not tab.is_visible("Vouch for Ann")
    tab.click("Vouch for Cy")
    expect tab.is_disabled("Ocean skipper")
    tab.click("Coastal skipper")
    expect tab.texts(css(".shifts li")) == ["Cy: Unrated → Watch leader"]
    tab.type("What you saw", "Calm in a gale")
    tab.set_network(each(:ok, :lost_reply(1)))
    tab.click("Save reference")
    wait(45s)

    expect level_of(cy) == :watch_leader and not tab.is_visible("Vouch for Cy")
    expect tab.texts(css(".reference h3")) == ["Ann vouches for Cy", "Bo vouches for Cy"]
    expect tab.texts(css(".reference blockquote")) == ["Calm in a gale", "Keeps a good log"]
    expect tab.texts(css(".reference .level-tag")) == ["Coastal skipper", "Watch leader"]
    expect tab.count(css(".reference button", text: "Withdraw")) == 1
  })
}

test "there's no button for an unrated sailor, or for a shipmate who hasn't confirmed"
    with scenarios, test_tabs {
  play(() => {
    (ann, bo) = (hand("Ann", :deckhand), hand("Bo"))
    as_bo = bo.client.open_tab("/passages/{sail([ann, bo])}")
    expect not as_bo.is_visible("Vouch for Ann")
      and as_bo.has_text(css("main"), "once you hold a level")
    unconfirmed = log_passage(ann, [bo], voyage("2027-01-04", "2027-01-20"))
    expect not ann.client.open_tab("/passages/{unconfirmed}").is_visible("Vouch for Bo")
  })
}

test "a writer whose level falls as they type is told so, and keeps their words"
    with scenarios, test_tabs {
  play(() => {
    (ann, bo) = (hand("Ann", :ocean_skipper), hand("Bo"))
    tab = ann.client.open_tab("/passages/{sail([ann, bo])}")
    tab.click("Vouch for Bo")
    tab.click("Ocean skipper")
    tab.type("What you saw", "Ready for anything")
    appoint(ann, :deckhand)
    wait(each(0s, 15s))
    tab.click("Save reference")
    expect tab.has_text(css("dialog"), "only up to your own level")
    expect tab.value("What you saw") == "Ready for anything"
    expect ann.client.send(
      Server.passage_views.one(tab.address().cut_last('/').1 else "")
    ).references.is_empty()
  })
}

test "a click beside the form doesn't throw a reference away" with scenarios, test_tabs {
  play(() => {
    (ann, bo) = (hand("Ann", :deckhand), hand("Bo"))
    tab = ann.client.open_tab("/passages/{sail([ann, bo])}")
    tab.click("Vouch for Bo")
    tab.click("Deckhand")
    tab.type("What you saw", "Calm in a gale")
    tab.point_at(css("dialog"), -40.0, 40.0)
    tab.pointer_down()
    tab.pointer_up()
    expect tab.count(css("dialog")) == 1
    tab.click("Save reference")
    expect tab.texts(css(".reference blockquote")) == ["Calm in a gale"]
  })
}

test "a writer is warned that their earlier, higher reference still counts"
    with scenarios, test_tabs {
  play(() => {
    (ann, bo) = (hand("Ann", :ocean_skipper), hand("Bo"))
    _ = vouch(ann, bo, sail([ann, bo]), :coastal_skipper)
    _ = vouch(ann, bo, sail([ann, bo], month: 3), :deckhand)
    tab = ann.client.open_tab("/passages/{sail([ann, bo], month: 2)}")
    tab.click("Vouch for Bo")
    tab.click("Coastal skipper")
    expect tab.count(css("dialog .alert")) == 0 and tab.is_visible("Nobody's level will change.")
    tab.click("Deckhand")
    expect tab.has_text(css("dialog .alert"), "earlier reference for coastal skipper")
  })
}

test "a writer rewords a reference, and sees who would fall before withdrawing it"
    with scenarios, test_tabs {
  play(() => {
    (ann, bo, cy, di) =
      (hand("Ann", :watch_leader), hand("Bo", :watch_leader), hand("Cy"), hand("Di", :deckhand))
    passage = sail([ann, bo, cy, di])
    for (writer, sailor) in [(ann, cy), (bo, cy), (bo, di), (cy, di)] {
      _ = vouch(writer, sailor, passage, :watch_leader)
    }

    tab = ann.client.open_tab("/passages/{passage}")
    tab.click("Reword your reference for Cy")
    tab.type("What you saw", "Very sound")
    tab.click("Save")
    expect tab.is_visible("Very sound")

    tab.click("Withdraw your reference for Cy")
    expect tab.texts(css(".shifts li"))
      == ["Cy: Watch leader → Unrated", "Di: Watch leader → Deckhand"]
    tab.click("Withdraw it")
    expect level_of(di) == :deckhand and tab.count(css("dialog")) == 0
    expect tab.texts(css(".reference .alert")) == ["This doesn't count while Cy is unrated."]
    appoint(cy, :deckhand)
    expect becomes_true(
      15s,
      () => tab.is_visible("This counts only up to deckhand, which is Cy's own level now."),
    )
  })
}

test "the withdrawal dialog promises only that the words won't be shown" with scenarios, test_tabs {
  play(() => {
    (pieter, tom) = (hand("Pieter", :deckhand), hand("Tom"))
    passage = sail([pieter, tom])
    _ = vouch(pieter, tom, passage, :deckhand, "Sound")
    tab = pieter.client.open_tab("/passages/{passage}")
    tab.click("Withdraw your reference for Tom")
    expect not tab.screen().contains("erased")
    expect tab.texts(css("dialog hgroup p"))
      == ["The app will no longer show its words. The logbook will say that you withdrew it."]
    tab.click("Withdraw it")
    expect not tab.screen().contains("Sound")
  })
}

test "advice is shown to its writer and its sailor, and to nobody else" with scenarios, test_tabs {
  play(() => {
    (ann, bo, cy) = (hand("Ann", :deckhand), hand("Bo"), hand("Cy"))
    tab = ann.client.open_tab("/passages/{sail([ann, bo, cy])}")
    tab.click("Vouch for Bo")
    tab.click("Deckhand")
    tab.type("What you saw", "Keen")
    tab.type("Private advice (optional)", "Reef early")
    tab.click("Save reference")
    tab.click("Reword your reference for Bo")
    expect tab.value("Private advice (optional)") == "Reef early"
    tab.type("Private advice (optional)", "Reef earlier")
    tab.click("Save")
    expect tab.is_visible("Reef earlier")
      and bo.client.open_tab(tab.address()).is_visible("Reef earlier")
    expect cy.client.open_tab(tab.address()).count(css(".advice")) == 0
  })
}

test "a reference shows when its public words last changed, and nothing of its advice"
    with scenarios, test_tabs {
  set_time_limit(2m)
  play(() => {
    (pieter, tom, manager) = (hand("Pieter", :deckhand), hand("Tom"), the_manager())
    passage = sail([pieter, tom])
    wait(24h)
    id = vouch(pieter, tom, passage, :deckhand, "Sound")
    (asking_profile, asking_passage) =
      (Server.profiles.one(tom.id), Server.passage_views.one(passage))
    at_first = (manager.client.send(asking_profile), manager.client.send(asking_passage))
    entries = manager.client.send(Server.logbook.page(none, none))

    wait(24h)
    advised = Words { remarks: "Sound", advice: "Reef early" }
    _ = reword(pieter, id, Edit.of(Words { remarks: "Sound" }, advised))
    expect (manager.client.send(asking_profile), manager.client.send(asking_passage)) == at_first
    screens: List<Text> = [
      "/crew/{tom.id}?show=received",
      "/crew/{pieter.id}?show=written",
      "/passages/{passage}",
    ]
    expect_dates([pieter, tom, manager], screens, "written Mar 2, 2027")

    wait(38h)  // It's 23:00 on 4 March in UTC, and 5 March in Cape Town.
    seasick = Words { ..advised, remarks: "Sound, but seasick" }
    _ = reword(pieter, id, Edit.of(advised, seasick))
    expect_dates([pieter, tom, manager], screens, "written Mar 2, 2027 · reworded Mar 5, 2027")

    wait(106h)
    _ = reword(pieter, id, Edit.of(seasick, seasick))
    expect_dates([manager], screens, "written Mar 2, 2027 · reworded Mar 5, 2027")

    // Going back to the first words is a change too.
    _ = reword(pieter, id, Edit.of(seasick, advised))
    expect_dates([manager], screens, "written Mar 2, 2027 · reworded Mar 9, 2027")
    expect manager.client.send(Server.logbook.page(none, none)) == entries
  })
}

fn expect_dates(readers: [Hand], addresses: [Text], dates: Str) {
  for reader in readers {
    for address in addresses {
      tab = reader.client.open_tab(address)
      expect tab.texts(css(".reference header small")) == ["Cape Town to Durban · {dates}"]
      tab.close()
    }
  }
}
