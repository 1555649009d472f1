import calls { Seen }
import tasks
import test_tabs { open_tab }
import server/scenarios { anonymous, becomes_true, checkpoint }
import ./account { join_by_form, mailed_code, play_with_newcomers, signed_in }
import ./firm {
  hand, let_in, level_of, mark_as_left, newcomer, set_role, signed_in_hand, the_manager, turn_away,
  up_to_date,
}
import ./main { play }
import ./people
import ./presses { press_make_manager, press_mark_as_left }
import ./reset
import ./crew
import ./appointments

test "a manager invites another, demotes them, and marks them as having left"
    with scenarios, test_tabs {
  play(() => {
    (office, since) = (signed_in("manager").open_tab("/people"), checkpoint())
    office.type("Their name", "Ann")
    office.type("Their email", "ann@example.com")
    office.type("Their role", "manager")
    office.click("Invite")
    anonymous().send(Server.reset.set_password(mailed_code("ann", since), "a-password"))

    ann = signed_in("ann")
    expect ann.send(Server.people.list()).size == 2
    office.click("Make ann@example.com a sailor")
    expect ann.send(Server.people.list()) fails e and e.kind is :forbidden
    press_make_manager(office, "ann")
    expect ann.send(Server.account.me()).is_manager
    press_mark_as_left(office, "ann")
    expect ann.send(Server.people.list()) fails e and e.kind is :signed_out
    office.click("Let ann@example.com in")
    expect not signed_in("ann").send(Server.account.me()).is_waiting
  })
}

test "a manager can shut out another, even the first, but not themselves" with scenarios {
  play(() => {
    (ann, first) = (hand("ann", role: :manager), the_manager())
    mark_as_left(ann, first.id)
    expect first.client.send(Server.people.list()) fails e and e.kind is :signed_out
    expect mark_as_left(ann, ann.id) fails e and e.kind is :forbidden
  })
}

test "of two managers who remove each other at the same moment, one is left" with scenarios {
  play(() => {
    managers = [hand("ann", role: :manager), hand("bo", role: :manager)]
    is_demotion = each(false, true)
    simulate(only: [], () => {
      _ = tasks.map_index(2, i => {
        (client, other_id) = (managers[i].client, managers[1 - i].id)
        if is_demotion {
          client.post_call(Server.people.set_role(other_id, up_to_date(), :sailor))
        } else {
          client.post_call(Server.people.shut_out(other_id, up_to_date()))
        }
      })

      expect managers.count(it => it.client.post_call(Server.people.list()).status() == 200) == 1
    })
  })
}

test "a newcomer sees nothing until a manager lets them in" with scenarios, test_tabs {
  play_with_newcomers(() => {
    tab = open_tab("/")
    join_by_form(tab, "Ann")
    expect tab.is_visible("You're on the dock") and not tab.is_visible("Crew")
    signed_in("manager").open_tab("/people").click("Let ann@example.com in")
    expect becomes_true(15s, () => tab.is_visible("Welcome aboard, Ann"))
    expect tab.is_visible("Crew")
  })
}

test "a newcomer can't let themselves in, be made a manager, or be turned away unseen"
    with scenarios {
  play_with_newcomers(() => {
    (ann, manager) = (newcomer("ann"), the_manager())
    id = ann.id
    expect let_in(ann, id) fails e and e.kind is :forbidden
    expect set_role(manager, id, :manager) fails e and e.message.contains("Let them in")
    let_in(manager, id)
    expect manager.client.send(Server.people.shut_out(id, Seen.of(0))) fails e
      and e.code == "changed_elsewhere"
  })
}

test "someone who is waiting or was turned away isn't on the crew list" with scenarios {
  play_with_newcomers(() => {
    (_, bo, manager) = (newcomer("ann"), newcomer("bo"), the_manager())
    turn_away(manager, bo.id)
    expect bo.client.send(Server.account.me()) fails e and e.kind is :signed_out
    expect manager.client.send(Server.crew.list()).map(row => row.name) == ["Manager"]
  })
}

test "a manager who left comes back as a sailor, with the same level" with scenarios, test_tabs {
  play(() => {
    (meg_before, bo) = (hand("meg", :coastal_skipper, role: :manager), hand("bo"))
    about_bo = Seen.of(meg_before.client.send(Server.appointments.decision(bo.id)))
    office = signed_in("manager").open_tab("/people")
    press_mark_as_left(office, "meg")
    office.click("Let meg@example.com in")

    meg = signed_in_hand("meg")
    expect not meg.client.send(Server.account.me()).is_manager
    expect level_of(meg) == :coastal_skipper
    expect meg.client.send(Server.people.list()) fails e and e.kind is :forbidden
    expect meg.client.send(Server.appointments.set(about_bo, :deckhand)) fails e
      and e.kind is :forbidden

    press_make_manager(office, "meg")
    expect meg.client.send(Server.account.me()).is_manager
  })
}

test "letting in a manager who is in already doesn't demote them" with scenarios {
  play(() => {
    meg = hand("meg", role: :manager)
    let_in(the_manager(), meg.id)
    expect meg.client.send(Server.account.me()).is_manager
  })
}

test "someone who has left or was turned away can't be made a manager" with scenarios {
  play_with_newcomers(() => {
    (ann_id, bo_id, manager) = (hand("ann").id, newcomer("bo").id, the_manager())
    mark_as_left(manager, ann_id)
    turn_away(manager, bo_id)
    for id in [ann_id, bo_id] {
      expect set_role(manager, id, :manager) fails e
        and e.message == "Let them in before you make them a manager."
    }
  })
}
