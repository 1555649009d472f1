// Deleting an invitation that was never accepted.
import calls { Seen }
import test_tabs { css }
import server/scenarios { anonymous, checkpoint, kill, start, wait }
import ./account { code_mailed_to, signed_in }
import ./appointments
import ./crew
import ./firm { Hand, hand, level_of, signed_in_hand, the_manager, voyage }
import ./home
import ./logbook
import ./main { play }
import ./passage_views
import ./passages
import ./people
import ./reset

data Invitee { id: Text, code: Text }

fn invite(manager: Hand, name: Str, email: Str) -> Invitee {
  since = checkpoint()
  id = manager.client.send(Server.people.invite(name, email, :sailor))
  Invitee { id, code: code_mailed_to(email, since) }
}

fn Invitee.accept(self) {
  anonymous().send(Server.reset.set_password(@code, "a-password"))
}

fn Invitee.appoint(self, manager: Hand) {
  decision = manager.client.send(Server.appointments.decision(@id))
  manager.client.send(Server.appointments.set(Seen.of(decision), :ocean_skipper))
}

fn Invitee.name_on_passage(self, logger: Hand) -> Text {
  logger.client.send(Server.passages.log(voyage("2027-01-04", "2027-01-20"), [@id]))
}

test "a mistyped invitation is deleted, and the real sailor inherits nothing from it"
    with scenarios, test_tabs {
  play(() => {
    (manager, bo) = (the_manager(), hand("Bo"))
    mistake = invite(manager, "Ann Smit", "ann@exampel.com")
    mistake.appoint(manager)
    passage = mistake.name_on_passage(bo)

    office = manager.client.open_tab("/people")
    office.click("Delete ann@exampel.com")
    expect office.screen().contains("Ann Smit holds an appointment. End it first")
    office.visit("/appointments")
    office.click("Change Ann Smit's appointment")
    office.click("No appointment")
    office.click("End appointment")
    office.visit("/people")
    office.click("Delete ann@exampel.com")
    expect not office.screen().contains("ann@exampel.com")

    is_restarted = each(false, true)
    if is_restarted { restart() }
    expect bo.client.open_tab("/passages/{passage}").texts(css(".crew a")) == ["Bo"]
    expect bo.client.send(Server.crew.list()).map(row => row.name) == ["Manager", "Bo"]
    expect bo.client.send(Server.crew.others()).map(it => it.name) == ["Manager"]
    expect mistake.accept() fails e and e.kind is :invalid

    invite(manager, "Ann Smit", "ann@example.com").accept()
    if is_restarted { restart() }
    ann = signed_in_hand("ann")
    expect level_of(ann) is none and ann.client.send(Server.home.agenda()).to_confirm.is_empty()
    tab = ann.client.open_tab("/crew/{ann.id}?show=history")
    expect tab.is_visible("Nothing has been written in the logbook yet.")
    tab.visit("/logbook")
    expect tab.texts(css(".log p, .log .shifts li")) == [
      "Manager ended the appointment of Ann Smit (invitation deleted)",
      "Ann Smit: Ocean skipper → Unrated",
      "Manager appointed Ann Smit (invitation deleted) as ocean skipper",
      "Ann Smit: Unrated → Ocean skipper",
    ]
    expect tab.texts(css(".log a")) == ["Manager", "Manager"]
  })
}

fn restart() {
  kill()
  start([])
}

test "someone who was marked as having left, and never accepted, is deleted and invited afresh"
    with scenarios, test_tabs {
  play(() => {
    manager = the_manager()
    first = invite(manager, "Cy", "cy@example.com")
    _ = first.name_on_passage(hand("Bo"))
    manager.client.send(Server.people.shut_out(first.id, Seen.of(:active)))
    office = manager.client.open_tab("/people")
    office.click("Delete cy@example.com")
    expect not office.screen().contains("cy@example.com")

    second = invite(manager, "Cy", "cy@example.com")
    expect first.accept() fails e and e.kind is :invalid
    second.accept()
    expect signed_in("cy").send(Server.home.agenda()).to_confirm.is_empty()
  })
}

test "someone who accepts while the screen still offers Delete isn't deleted"
    with scenarios, test_tabs {
  play(() => {
    manager = the_manager()
    di = invite(manager, "Di", "di@example.com")

    // The manager mustn't be told to end an appointment when that wouldn't help.
    if each(false, true) { di.appoint(manager) }
    office = manager.client.open_tab("/people")
    office.set_network(:late_request(5s))
    office.click("Delete di@example.com")
    di.accept()
    wait(20s)
    expect office.screen().contains("That account may be in use")
    expect signed_in_hand("di").id == di.id
  })
}
