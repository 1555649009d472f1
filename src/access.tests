import calls { Edit, Seen }
import server/access_test { Customer }
import server/request_search
import server/scenarios { anonymous, Reply, TestClient }
import server/two_worlds
import ../share/joining { anyone_may_join }
import ../share/level { Level }
import ./account { joined, signed_in }
import ./appointments { Decision }
import ./deliveries { Plan }
import ./firm {
  add_shipmate, come_off, correct_passage, delete_invitation, delete_passage, Hand, hand, invite,
  let_in, log_passage, mark_as_left, newcomer, remove_shipmate, reword, sail, set_role,
  signed_in_hand, the_manager, up_to_date, vouch, voyage, withdraw,
}
import ./fleet { petrel, plan_job, run_of }
import ./main { play }
import ./people
import ./references { Words }
import ./roles { Role }
import ./rows { Advice }
import ./sea_time { Sailed }
import ./arrivals

// This finds each export by itself, and fails if a sailor can use what's only for managers, or see
// or change anything of another's that isn't listed as shared.
test "each route keeps users apart" with scenarios {
  set_time_limit(5m)
  access_test.run(play_with_seniors, set_up_users, [
    :shared("/_calls/account/join"),
    :shared("/_calls/reset/*"),
    :shared("/_calls/crew/*"),
    :shared("/_calls/appointments/list"),
    :shared("/_calls/delivery_views/*"),
    :shared("/_calls/passage_views/*"),
    :shared("/_calls/logbook/*"),
    :shared("/_calls/profiles/*"),
    :shared("/_calls/references/options"),
    :shared_input("/_calls/passages/log", "shipmates"),
    :shared_input("/_calls/passages/add_shipmate", "sailor_id"),
  ])
}

// This plays a scene twice, changing only a secret, and fails if any route then sends an outsider
// something different.
test "only managers can tell what someone's email address is" with scenarios {
  set_time_limit(5m)
  two_worlds.run(play, worlds => {
    (manager, bo) = (signed_in("manager"), hand("bo").client)
    _ = worlds.secretly_either(
      owner: manager,
      outsiders: [copy bo, anonymous()],
      () => manager.post_call(
        Server.people.invite(up_to_date(), "Ann", "ann@example.com", :sailor)
      ),
      () => manager.post_call(
        Server.people.invite(up_to_date(), "Ann", "amy@example.com", :sailor)
      ),
    )

    send_awkward_calls(bo)
  })
}

test "neither a manager nor another shipmate can tell what a reference's advice is" with scenarios {
  set_time_limit(5m)
  two_worlds.run(play, worlds => {
    (ann, bo, cy) = (hand("Ann", :deckhand), hand("Bo"), hand("Cy", :deckhand))
    passage = sail([ann, bo, cy])
    writing = ["Reef early", ""].map(
      advice => Server.references.write(
        passage,
        bo.id,
        up_to_date(),
        Words { remarks: "Sound", advice },
        :deckhand,
      )
    )
    _ = worlds.secretly_either(
      owner: ann.client,
      outsiders: [cy.client, signed_in("manager"), anonymous()],
      () => ann.client.post_call(writing[0]),
      () => ann.client.post_call(writing[1]),
    )

    for outsider in [cy.client, signed_in("manager")] { send_awkward_calls(outsider) }
  })
}

test "nor can they tell whether advice was reworded, or what a withdrawn reference's was"
    with scenarios {
  set_time_limit(5m)
  is_withdrawn = each(false, true)
  two_worlds.run(play, worlds => {
    (ann, bo, cy, manager) =
      (hand("Ann", :deckhand), hand("Bo"), hand("Cy", :deckhand), signed_in("manager"))
    (first, later) = (sail([ann, bo, cy]), sail([ann, bo], month: 2))
    was = Words { remarks: "Sound", advice: "Reef early" }
    ids = [first, later].map(
      passage => ann.client.send(
        Server.references.write(passage, bo.id, up_to_date(), was, :deckhand)
      )
    )
    _ = worlds.secretly_either(
      owner: ann.client,
      outsiders: [copy cy.client, copy manager, anonymous()],
      () => reword_both(ann, ids, was, "Reef early"),
      () => reword_both(ann, ids, was, ""),
    )

    // Each outsider guesses at the advice, and is right in the first world.
    for outsider in [cy.client, manager] {
      _ = outsider.post_call(Server.references.reword(ids[0], up_to_date(), Edit.of(was, was)))
      send_awkward_calls(outsider)
    }

    // The second reference stays, since the test wants the writer to see a difference.
    if is_withdrawn { withdraw(ann, ids[0]) }
  })
}

// two_worlds can't make up the arguments for these.
fn send_awkward_calls(outsider: TestClient) {
  profile = outsider.send(Server.account.me()).profile
  _ = outsider.post_call(Server.account.edit_profile(up_to_date(), Edit.of(profile, profile)))
  chosen = Seen.of(Sailed { id: "no-passage", voyage: petrel() })
  _ = outsider.post_call(Server.arrivals.link("no-delivery", up_to_date(), chosen))
  _ = outsider.post_call(Server.deliveries.plan(Plan {
    voyage: petrel(),
    places: [:ocean_skipper],
  }))
}

fn reword_both(writer: Hand, ids: [Text], was: Words, advice: Advice) -> Reply {
  change = Edit.of(was, Words { ..was, advice })
  _ = reword(writer, ids[0], change)
  writer.client.post_call(Server.references.reword(ids[1], up_to_date(), change))
}

// A broken rule or a panic would reach the person as "something went wrong", in place of a reason.
// One seed takes most of a minute, so this doesn't try them all. It can't read the mail that a new
// password needs, so src/reset.tests covers that.
test "no generated request gets past the refusals to break a rule" with scenarios {
  set_time_limit(40m)
  request_search.run(
    play_with_seniors,
    1,
    set_up_users,
    except: ["POST /_calls/reset/set_password"],
    requests: 2_000,
  )
}

// What a newcomer may use is listed after `except`, so that a route that's added later is tested
// too.
const only_for_crew = """
  /_calls/* except /_calls/account/* /_calls/reset/* /_calls/session /_calls/sign_out
  """

// The set-up's skippers earn their level from these two managers. That lets it make its own
// appointments last, when everyone else has had a chance to try them.
const seniors: [Str] = ["Pieter", "Thandi"]

fn play_with_seniors(scene: fn()) {
  play(() => {
    for name in seniors { _ = hand(name, :ocean_skipper, role: :manager) }
    scene()
  })
}

fn earn_level(skipper: Hand, writers: [Hand], month: Int) {
  passage = sail([copy skipper] + writers, month: month)
  for writer in writers { _ = vouch(writer, skipper, passage, :ocean_skipper) }
}

// This is called for each of two users, on one server. The tests copy its calls, since they can't
// make them up. So most changes are undone afterward, which lets a copy work again.
fn set_up_users(name: Str) -> Customer {
  (skipper, mate, signed_out, gone) =
    (hand(name), hand("mate-{name}"), hand("old-{name}"), hand("gone-{name}"))
  manager = the_manager()
  waiting = if anyone_may_join { joined("new-{name}") } else { copy gone.client }
  expect signed_out.client.post("/_calls/sign_out", "").status() == 204
  mark_as_left(manager, gone.id)
  leaver = hand("left-{name}", role: :manager)
  newcomer_id = newcomer("let-in-{name}").id
  late_id = invite(manager, "late-{name}", "late-{name}@example.com").id

  writers = seniors.map(senior => signed_in_hand(senior))
  earn_level(skipper, writers, month: if name == access_test.names[0] { 4 } else { 5 })
  go_sailing(skipper, mate, signed_out)
  go_delivering(writers[0], skipper, mate, name)

  // These come last, so that everyone above can try them first.
  for level in Level.all { appoint_repeatably(signed_out, level) }
  appoint_repeatably(signed_out, none)
  rearrange_a_delivery(writers[0], writers[1], name)
  delete_invitation(manager, late_id)
  if anyone_may_join { let_in(manager, newcomer_id) }

  for role in [Role.manager, :sailor] { set_role(manager, newcomer_id, role) }

  mark_as_left(manager, newcomer_id)
  let_in(manager, newcomer_id)
  Customer {
    people: [copy skipper.client, copy mate.client],
    staff: [copy manager.client] + writers.map(it => copy it.client),
    staff_only: [
      "/_calls/people/*", "/_calls/appointments/decision", "/_calls/appointments/set",
      "/_calls/deliveries/*", "/_calls/crewing/eligible", "/_calls/crewing/offer",
      "/_calls/crewing/empty",
    ],
    refused: [
      (signed_out.client, "/_calls/account/me"),
      (waiting, only_for_crew),
      (gone.client, only_for_crew),
    ],
    leavers: [
      (leaver.client, manager.client.new_call(Server.people.shut_out(leaver.id, up_to_date()))),
    ],
  }
}

// A copy of `appoint`'s call would be refused as late, so this one has seen every decision.
fn appoint_repeatably(sailor: Hand, level: Level?) {
  manager = the_manager().client
  shown = manager.send(Server.appointments.decision(sailor.id))
  decision = Decision { ..shown, revision: up_to_date().value }
  manager.send(Server.appointments.set(Seen.of(decision), level))
}

fn go_sailing(skipper: Hand, mate: Hand, absent: Hand) {
  (wrong, right) = (voyage("2027-01-04", "2027-01-20"), voyage("2027-01-05", "2027-01-20"))
  mistake = log_passage(skipper, [mate, absent], wrong)
  _ = correct_passage(skipper, mistake, Edit.of(wrong, right))
  come_off(mate, mistake, had_confirmed: false)
  delete_passage(skipper, mistake)

  unsure = sail([skipper, mate], month: 2)
  come_off(mate, unsure)
  add_shipmate(skipper, unsure, mate.id)
  remove_shipmate(skipper, unsure, mate.id)
  add_shipmate(skipper, unsure, mate.id)

  passage = sail([skipper, mate])
  withdraw(skipper, vouch(skipper, mate, passage, :deckhand))
  latest = sail([skipper, mate], month: 3)
  id = vouch(skipper, mate, latest, :watch_leader, "Sound")
  (plain, warmer) = (Words { remarks: "Sound" }, Words { remarks: "Very sound" })
  for change in [Edit.of(plain, warmer), Edit.of(warmer, plain)] { _ = reword(skipper, id, change) }
}

fn go_delivering(manager: Hand, skipper: Hand, mate: Hand, yacht: Str) {
  today = run_of(yacht, "03-01", "03-01")
  done = plan_job(manager, today)
  done.book(0, skipper)
  done.log(skipper, today)
  passage_id = done.card().passage_id else panic("it was logged")
  delete_passage(skipper, passage_id)

  chosen = plan_job(manager, today)
  chosen.book(0, skipper)
  chosen.link(skipper, sail([skipper], month: 6))

  // This is left with a place that's accepted, one that's offered and one that's empty.
  job = plan_job(manager, today, [:ocean_skipper, none, none, :watch_leader])
  job.book(0, skipper)
  job.offer(2, mate.id)
  job.give_up(2, mate)
  job.offer(1, mate.id)
}

fn rearrange_a_delivery(manager: Hand, sailor: Hand, yacht: Str) {
  job = plan_job(manager, run_of(yacht, "05-01", "05-09"))
  job.change(run_of(yacht, "06-01", "06-09"))
  job.add_place(:deckhand)
  job.set_level(1, none)
  job.offer(1, sailor.id)
  job.empty(1)
  job.remove_place(1)
  job.cancel()
  job.restore()
}
