// A press is held up by a bad connection, while the same person carries on from another device.
import test_tabs { css }
import server/scenarios { anonymous, checkpoint, wait }
import ./account { mailed_code, signed_in }
import ./firm { appoint, Hand, level_of, the_manager, withdraw }
import ./logbook
import ./main { play }
import ./people
import ./presses {
  press_appoint, press_delete_invitation, press_invite, press_make_manager, press_mark_as_left,
  press_vouch, says_it_has_changed, slow_tab,
}
import ./profiles
import ./reset
import ./sample { sample_firm }

fn is_manager(reader: Hand, name: Str) -> Bool {
  reader.client.send(Server.people.list())
    .any(it => it.name.starts_with(name) and it.role is :manager)
}

test "a slow Make manager doesn't undo a later decision that he's a sailor"
    with scenarios, test_tabs {
  set_time_limit(2m)
  play(() => {
    marike = sample_firm().manager
    (slow, other) = (slow_tab(marike, "/people"), marike.client.open_tab("/people"))
    press_make_manager(slow, "tom")
    if each(false, true) {
      press_make_manager(other, "tom")
      other.click("Make tom@example.com a sailor")
    } else {
      press_mark_as_left(other, "tom")
      other.click("Let tom@example.com in")
    }

    wait(2m)
    expect not is_manager(marike, "Tom") and says_it_has_changed(slow)
    press_make_manager(slow, "tom")
    expect is_manager(marike, "Tom")
  })
}

test "a slow Make manager isn't stopped by another's role, or by his own profile"
    with scenarios, test_tabs {
  set_time_limit(2m)
  play(() => {
    firm = sample_firm()
    press_make_manager(slow_tab(firm.manager, "/people"), "tom")
    press_make_manager(firm.manager.client.open_tab("/people"), "sipho")
    account = firm.tom.client.open_tab("/account", browser: "tom")
    account.type("Home port", "Mossel Bay")
    account.click("Save profile")
    wait(2m)
    expect is_manager(firm.manager, "Tom") and is_manager(firm.manager, "Sipho")
  })
}

test "a slow invitation as a manager doesn't override a later one as a sailor"
    with scenarios, test_tabs {
  set_time_limit(2m)
  play(() => {
    (marike, first) = (sample_firm().manager, checkpoint())
    slow = slow_tab(marike, "/people")
    press_invite(slow, "manager")
    press_invite(marike.client.open_tab("/people"), "sailor")
    var code = mailed_code("ann", first)
    wait(2m)
    expect not is_manager(marike, "Ann") and says_it_has_changed(slow)
    expect slow.value("Their name") == "Ann Smit" and slow.value("Their role") == "manager"

    is_invited_again = each(false, true)
    if is_invited_again {
      second = checkpoint()
      slow.click("Invite")
      code = mailed_code("ann", second)
    }

    anonymous().send(Server.reset.set_password(code, "a-password"))
    expect signed_in("ann").send(Server.account.me()).is_manager == is_invited_again
  })
}

test "a slow invitation doesn't bring back one that was deleted, however it was capitalized"
    with scenarios, test_tabs {
  play(() => {
    manager = the_manager()
    (slow, other) = (slow_tab(manager, "/people"), manager.client.open_tab("/people"))
    press_invite(slow, "manager", "Ann@Example.com")
    press_invite(other, "sailor")
    press_delete_invitation(other, "ann@example.com")
    wait(2m)
    expect says_it_has_changed(slow) and manager.client.send(Server.people.list()).size == 1

    since = checkpoint()
    slow.set_network(:lost_reply(1))
    slow.click("Invite")
    wait(2m)
    expect slow.value("Their name") == "" and is_manager(manager, "Ann")
    expect since.outgoing_calls("MAIL Ann@Example.com").size == 1
  })
}

// The sample's logbook fits on one page, with room for these tests.
fn entry_count(reader: Hand) -> Int {
  reader.client.send(Server.logbook.page(none, none)).lines.size
}

test "a slow appointment doesn't bring back one that was ended" with scenarios, test_tabs {
  set_time_limit(2m)
  play(() => {
    firm = sample_firm()
    (slow, entries) = (slow_tab(firm.manager, "/crew/{firm.zanele.id}"), entry_count(firm.tom))
    press_appoint(slow, "Ocean skipper", "A quick learner")
    appoint(firm.zanele, :ocean_skipper)
    appoint(firm.zanele, none)
    wait(2m)
    expect level_of(firm.zanele) is none and entry_count(firm.tom) == entries + 2
    expect says_it_has_changed(slow) and slow.value("Reason (optional)") == "A quick learner"
    slow.click("Save appointment")
    expect level_of(firm.zanele) == :ocean_skipper
  })
}

test "a slow appointment isn't stopped by someone else's" with scenarios, test_tabs {
  set_time_limit(2m)
  play(() => {
    firm = sample_firm()
    press_appoint(slow_tab(firm.manager, "/crew/{firm.zanele.id}"), "Ocean skipper")
    appoint(firm.tom, :deckhand)
    wait(2m)
    expect level_of(firm.zanele) == :ocean_skipper
  })
}

test "a slow reference doesn't bring back one that was withdrawn" with scenarios, test_tabs {
  set_time_limit(2m)
  play(() => {
    firm = sample_firm()
    (profile, entries) = ("/crew/{firm.zanele.id}?show=received", entry_count(firm.tom))
    (slow, other) = (slow_tab(firm.lerato, profile), firm.lerato.client.open_tab(profile))
    press_vouch(slow, "Zanele Nkosi", "Quick to learn")
    press_vouch(other, "Zanele Nkosi", "Quick to learn")
    other.click("Withdraw your reference for Zanele Nkosi")
    other.click("Withdraw it")
    wait(2m)
    expect level_of(firm.zanele) is none and entry_count(firm.tom) == entries + 2
    expect says_it_has_changed(slow) and slow.value("What you saw") == "Quick to learn"

    slow.set_network(:lost_reply(1))
    slow.click("Save reference")
    wait(2m)
    expect level_of(firm.zanele) == :deckhand and entry_count(firm.tom) == entries + 3
    expect slow.count(css("dialog")) == 0 and slow.count(css(".reference")) == 2
  })
}

test "a slow reference is saved when only its preview is out of date" with scenarios, test_tabs {
  set_time_limit(2m)
  play(() => {
    firm = sample_firm()
    asking = Server.profiles.one(firm.zanele.id)
    press_vouch(slow_tab(firm.lerato, "/crew/{firm.zanele.id}"), "Zanele Nkosi", "Quick to learn")
    withdraw(firm.sipho, firm.tom.client.send(asking).received[0].id)
    wait(2m)
    expect firm.tom.client.send(asking).received.map(it => it.remarks) == ["Quick to learn"]
    expect level_of(firm.zanele) is none
  })
}
