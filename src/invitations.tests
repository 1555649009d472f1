// Sending an invitation, and deleting one that was never accepted.
import tasks
import test_tabs { css }
import server/scenarios { anonymous, kill, start, wait }
import ../share/level { Level }
import ./account { signed_in }
import ./crew
import ./firm {
  add_shipmate, appoint_as, delete_invitation, Hand, hand, invite, Invitee, let_in, level_of,
  log_naming, mark_as_left, sail, set_role, signed_in_hand, the_manager, up_to_date, voyage,
}
import ./home
import ./logbook
import ./main { play, restart }
import ./passage_views
import ./people
import ./presses { press_delete_invitation }
import ./profiles
import ./reset
import ./roles { Role }
import ./rows { Status }

// ## Sending

test "inviting someone again doesn't undo marking them as having left" with scenarios {
  play(() => {
    manager = the_manager()
    inviting = Server.people.invite(up_to_date(), "Ann", "ann@example.com", :sailor)
    id = manager.client.send(inviting)
    expect manager.client.send(inviting) == id
    mark_as_left(manager, id)
    expect manager.client.post_call(inviting).status() == 409
    expect manager.client.send(Server.people.list()).first_where(it => it.id == id)?.status == :left
  })
}

test "a second invitation to an address doesn't give the first person's level to someone else"
    with scenarios {
  play(() => {
    manager = the_manager()
    ann = invite(manager, "Ann Smit", "smits@example.com")
    appoint_as(manager, ann.id, :ocean_skipper)

    expect invite(manager, "Bob Smit", "smits@example.com", :manager) fails e
      and e.message.contains("already has an invitation for Ann Smit")
    expect manager.client.send(Server.logbook.page(none, none)).lines[0].sailor.name == "Ann Smit"

    // The refusal leaves Ann's link and her role as they were.
    ann.accept()
    me = signed_in("smits").send(Server.account.me())
    expect me.profile.name == "Ann Smit" and not me.is_manager
  })
}

test "an invitation can be sent again, however its name is capitalized" with scenarios {
  play(() => {
    manager = the_manager()
    first = invite(manager, "Ann Smit", "ann@example.com")
    second = invite(manager, "ann smit", "ann@example.com")
    expect second.id == first.id
    second.accept()
    expect signed_in("ann").send(Server.account.me()).profile.name == "Ann Smit"
  })
}

test "an invitation that's sent again has the role that was given last" with scenarios {
  play(() => {
    (manager, first_role, last_role) = (the_manager(), each(Role.all), each(Role.all))
    _ = invite(manager, "Ann", "ann@example.com", first_role)
    invite(manager, "Ann", "ann@example.com", last_role).accept()
    (ann, is_manager) = (signed_in("ann"), last_role is :manager)
    expect ann.send(Server.account.me()).is_manager == is_manager
    expect ann.post_call(Server.people.list()).status() == if is_manager { 200 } else { 403 }
  })
}

test "nobody is invited while the server can't send mail" with scenarios {
  play(() => {
    kill()
    start(["MAIL_FROM="])
    manager = the_manager()
    expect invite(manager, "Ann", "ann@example.com") fails e
      and e.message == "This site can't send email yet."
  })
}

// ## Deleting

test "an invitation can be deleted unless that person holds an appointment" with scenarios {
  play(() => {
    manager = the_manager()
    (ann, bo) = (invite(manager, "ann", "ann@example.com"), invite(manager, "bo", "bo@example.com"))
    appoint_as(manager, ann.id, :deckhand)
    expect delete_invitation(manager, ann.id) fails e and e.message.contains("End it first")
    delete_invitation(manager, bo.id)
    expect manager.client.send(Server.crew.list()).map(row => row.name).sorted()
      == ["Manager", "ann"]
  })
}

fn name_on_passage(logger: Hand, invitee: Invitee) -> Text {
  log_naming(logger, [invitee.id], voyage("2027-01-04", "2027-01-20"))
}

test "Delete asks first, and Cancel keeps the invitation" with scenarios, test_tabs {
  play(() => {
    manager = the_manager()
    ann = invite(manager, "Ann", "ann@example.com")
    office = manager.client.open_tab("/people")
    office.click("Delete ann@example.com")
    expect office.is_visible("Delete Ann's invitation?")
    office.click("Cancel")
    expect office.screen().contains("ann@example.com")
    expect ann.accept() succeeds
  })
}

test "a mistyped invitation is deleted, and the real sailor inherits nothing from it"
    with scenarios, test_tabs {
  play(() => {
    (manager, bo) = (the_manager(), hand("Bo"))
    mistake = invite(manager, "Ann Smit", "ann@exampel.com")
    appoint_as(manager, mistake.id, :ocean_skipper)
    passage = name_on_passage(bo, mistake)

    office = manager.client.open_tab("/people")
    press_delete_invitation(office, "ann@exampel.com")
    expect office.screen().contains("Ann Smit holds an appointment. End it first")
    office.visit("/appointments")
    office.click("Change Ann Smit's appointment")
    office.click("No appointment")
    office.click("End appointment")
    office.visit("/people")
    press_delete_invitation(office, "ann@exampel.com")
    expect not office.screen().contains("ann@exampel.com")

    is_restarted = each(false, true)
    if is_restarted { restart() }
    expect bo.client.open_tab("/passages/{passage}").texts(css(".crew a")) == ["Bo"]
    expect bo.client.send(Server.crew.list()).map(row => row.name) == ["Manager", "Bo"]
    expect bo.client.send(Server.crew.others()).map(it => it.name) == ["Manager"]
    expect mistake.accept() fails e and e.kind is :invalid

    invite(manager, "Ann Smit", "ann@example.com").accept()
    if is_restarted { restart() }
    ann = signed_in_hand("ann")
    expect level_of(ann) is none and ann.client.send(Server.home.agenda()).to_confirm.is_empty()
    tab = ann.client.open_tab("/crew/{ann.id}?show=history")
    expect tab.is_visible("Nothing has been written in the logbook yet.")
    tab.visit("/logbook")
    expect tab.texts(css(".log p, .log .shifts li")) == [
      "Manager ended the appointment of Ann Smit (invitation deleted)",
      "Ann Smit: Ocean skipper → Unrated",
      "Manager appointed Ann Smit (invitation deleted) as ocean skipper",
      "Ann Smit: Unrated → Ocean skipper",
    ]
    expect tab.texts(css(".log a")) == ["Manager", "Manager"]
  })
}

test "someone who was marked as having left, and never accepted, is deleted and invited afresh"
    with scenarios, test_tabs {
  play(() => {
    manager = the_manager()
    first = invite(manager, "Cy", "cy@example.com")
    _ = name_on_passage(hand("Bo"), first)
    mark_as_left(manager, first.id)
    office = manager.client.open_tab("/people")
    press_delete_invitation(office, "cy@example.com")
    expect not office.screen().contains("cy@example.com")

    second = invite(manager, "Cy", "cy@example.com")
    expect first.accept() fails e and e.kind is :invalid
    second.accept()
    expect signed_in("cy").send(Server.home.agenda()).to_confirm.is_empty()
  })
}

test "someone who accepts while the screen still offers Delete isn't deleted"
    with scenarios, test_tabs {
  play(() => {
    manager = the_manager()
    di = invite(manager, "Di", "di@example.com")

    // The manager mustn't be told to end an appointment when that wouldn't help.
    if each(false, true) { appoint_as(manager, di.id, :ocean_skipper) }
    office = manager.client.open_tab("/people")
    office.set_network(:late_request(5s))
    press_delete_invitation(office, "di@example.com")
    di.accept()
    wait(20s)
    expect office.screen().contains("That account may be in use")
    expect signed_in_hand("di").id == di.id
  })
}

test "of an acceptance and a deletion at the same moment, just one succeeds" with scenarios {
  play(() => {
    manager = the_manager()
    di = invite(manager, "Di", "di@example.com")
    passage = name_on_passage(manager, di)
    simulate(only: [], () => {
      worked = tasks.map_index(2, i => if i == 0 {
        anonymous().post_call(Server.reset.set_password(di.code, "a-password")).status() == 200
      } else {
        manager.client.post_call(Server.people.withdraw(di.id, up_to_date())).status() == 200
      })

      has_accepted = worked[0]
      expect worked[1] != has_accepted
      signing_in = anonymous().post_call(Server.account.sign_in("di@example.com", "a-password"))
      expect (signing_in.status() == 200) == has_accepted
      aboard = manager.client.send(Server.passage_views.one(passage)).crew
      expect aboard.any(it => it.sailor.id == di.id) == has_accepted
    })
  })
}

// What can befall someone between their invitation and the press of Delete.
type Event = appointed(Level) | appointment_ended | named | made_manager | left | let_in

data Story {
  manager: Hand,
  invitee: Invitee,
  status: Status = :active,
  is_appointed: Bool = false,
  passage_ids: List<Text> = [],
}

fn Story.bring_about(edit self, event: Event) {
  id = copy @invitee.id
  match event {
    :appointed(_) | :named | :made_manager if @status is :left => {}
    :appointed(level) => {
      appoint_as(@manager, @invitee.id, level)
      @is_appointed = true
    }
    :appointment_ended => {
      appoint_as(@manager, @invitee.id, none)
      @is_appointed = false
    }
    :named => {
      passage_id = sail([@manager], month: @passage_ids.size + 1)
      add_shipmate(@manager, passage_id, id)
      @passage_ids.push(passage_id)
    }
    :made_manager => set_role(@manager, id, :manager)
    :left => {
      mark_as_left(@manager, id)
      @status = :left
    }
    :let_in => {
      let_in(@manager, id)
      @status = :active
    }
  }
}

fn Story.expect_invitee_is_gone(self) {
  (office, id) = (@manager.client, @invitee.id)
  expect office.send(Server.people.list()).map(it => it.name) == ["Manager"]
  expect office.send(Server.crew.list()).map(it => it.name) == ["Manager"]
  expect office.send(Server.crew.others()).is_empty()
  for passage_id in @passage_ids {
    expect office.send(Server.passage_views.one(passage_id)).crew.size == 1
    expect add_shipmate(@manager, passage_id, id) fails e and e.kind is :not_found
  }

  expect @invitee.accept() fails e and e.kind is :invalid
  expect appoint_as(@manager, @invitee.id, :ocean_skipper) fails e and e.kind is :not_found
  expect office.post_call(Server.profiles.one(id)).status() == 404
  expect let_in(@manager, id) fails e and e.kind is :not_found
}

test "whatever befell an invitee, only an appointment stops their deletion" (events: [Event; 6])
    with scenarios {
  set_time_limit(5m)
  play(() => {
    manager = the_manager()
    ann = invite(manager, "Ann", "ann@example.com")
    var story = Story { manager, invitee: ann }
    for event in events { story.bring_about(event) }
    if story.is_appointed {
      expect delete_invitation(manager, ann.id) fails e and e.message.contains("End it first")
      story.bring_about(:appointment_ended)
    }

    entries = logbook_of(manager, about: none)
    expect delete_invitation(manager, ann.id) succeeds
    story.expect_invitee_is_gone()

    successor = invite(manager, "ANN", "ann@example.com")
    expect logbook_of(manager, about: none) == entries
    expect logbook_of(manager, about: successor.id).is_empty()
  })
}

// Each entry's id, with the id and the name of the sailor that it's about.
fn logbook_of(reader: Hand, about: Text?) -> List<(Text, Text, Text)> {
  lines = reader.client.send(Server.logbook.page(about, none)).lines
  lines.map(line => (line.id, line.sailor.id, line.sailor.name))
}
