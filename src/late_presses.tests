// A slow press is held up by a bad connection, while someone carries on from another device. It's
// late if they've decided the same thing by the time it arrives. src/revisions.stet stops it.
import calls { Edit }
import test_tabs { BrowserTab, css, role }
import server/scenarios { anonymous, checkpoint, wait }
import ./account { mailed_code, signed_in }
import ./crew
import ./crewing
import ./deliveries
import ./delivery_views
import ./firm {
  add_shipmate, appoint, delete_passage, Hand, hand, let_in, level_of, log_passage, mark_as_left,
  sail, the_manager, vouch, voyage, withdraw,
}
import ./fleet { crewed_petrel, Job, petrel, plan_job, run_of, skippered }
import ./home
import ./logbook
import ./main { play }
import ./passage_views
import ./people
import ./presses {
  press_appoint, press_delete_invitation, press_delete_passage, press_invite, press_make_manager,
  press_mark_as_left, press_vouch, says_it_has_changed, slow_tab, type_voyage,
}
import ./profiles
import ./reset
import ./rows { Holder, Voyage }
import ./sample { sample_firm }

// ## People

fn is_manager(reader: Hand, name: Str) -> Bool {
  reader.client.send(Server.people.list())
    .any(it => it.name.starts_with(name) and it.role is :manager)
}

test "a slow Make manager doesn't undo a later decision that he's a sailor"
    with scenarios, test_tabs {
  set_time_limit(2m)
  play(() => {
    marike = sample_firm().manager
    (slow, other) = (slow_tab(marike, "/people"), marike.client.open_tab("/people"))
    press_make_manager(slow, "tom")
    if each(false, true) {
      press_make_manager(other, "tom")
      other.click("Make tom@example.com a sailor")
    } else {
      press_mark_as_left(other, "tom")
      other.click("Let tom@example.com in")
    }

    wait(2m)
    expect not is_manager(marike, "Tom") and says_it_has_changed(slow)
    press_make_manager(slow, "tom")
    expect is_manager(marike, "Tom")
  })
}

test "a slow Make manager isn't stopped by another's role, or by his own profile"
    with scenarios, test_tabs {
  set_time_limit(2m)
  play(() => {
    firm = sample_firm()
    press_make_manager(slow_tab(firm.manager, "/people"), "tom")
    press_make_manager(firm.manager.client.open_tab("/people"), "sipho")
    account = firm.tom.client.open_tab("/account", browser: "tom")
    account.type("Home port", "Mossel Bay")
    account.click("Save profile")
    wait(2m)
    expect is_manager(firm.manager, "Tom") and is_manager(firm.manager, "Sipho")
  })
}

test "a slow invitation as a manager doesn't override a later one as a sailor"
    with scenarios, test_tabs {
  set_time_limit(2m)
  play(() => {
    (marike, first) = (sample_firm().manager, checkpoint())
    slow = slow_tab(marike, "/people")
    press_invite(slow, "manager")
    press_invite(marike.client.open_tab("/people"), "sailor")
    var code = mailed_code("ann", first)
    wait(2m)
    expect not is_manager(marike, "Ann") and says_it_has_changed(slow)
    expect slow.value("Their name") == "Ann Smit" and slow.value("Their role") == "manager"

    is_invited_again = each(false, true)
    if is_invited_again {
      second = checkpoint()
      slow.click("Invite")
      code = mailed_code("ann", second)
    }

    anonymous().send(Server.reset.set_password(code, "a-password"))
    expect signed_in("ann").send(Server.account.me()).is_manager == is_invited_again
  })
}

test "a slow invitation doesn't bring back one that was deleted, however it was capitalized"
    with scenarios, test_tabs {
  play(() => {
    manager = the_manager()
    (slow, other) = (slow_tab(manager, "/people"), manager.client.open_tab("/people"))
    press_invite(slow, "manager", "Ann@Example.com")
    press_invite(other, "sailor")
    press_delete_invitation(other, "ann@example.com")
    wait(2m)
    expect says_it_has_changed(slow) and manager.client.send(Server.people.list()).size == 1

    since = checkpoint()
    slow.set_network(:lost_reply(1))
    slow.click("Invite")
    wait(2m)
    expect slow.value("Their name") == "" and is_manager(manager, "Ann")
    expect since.outgoing_calls("MAIL Ann@Example.com").size == 1
  })
}

// ## Appointments and references

// The sample's logbook fits on one page, with room for these tests.
fn entry_count(reader: Hand) -> Int {
  reader.client.send(Server.logbook.page(none, none)).lines.size
}

test "a slow appointment doesn't bring back one that was ended" with scenarios, test_tabs {
  set_time_limit(2m)
  play(() => {
    firm = sample_firm()
    (slow, entries) = (slow_tab(firm.manager, "/crew/{firm.zanele.id}"), entry_count(firm.tom))
    press_appoint(slow, "Ocean skipper", "A quick learner")
    appoint(firm.zanele, :ocean_skipper)
    appoint(firm.zanele, none)
    wait(2m)
    expect level_of(firm.zanele) is none and entry_count(firm.tom) == entries + 2
    expect says_it_has_changed(slow) and slow.value("Reason (optional)") == "A quick learner"
    slow.click("Save appointment")
    expect level_of(firm.zanele) == :ocean_skipper
  })
}

test "a slow appointment isn't stopped by someone else's" with scenarios, test_tabs {
  set_time_limit(2m)
  play(() => {
    firm = sample_firm()
    press_appoint(slow_tab(firm.manager, "/crew/{firm.zanele.id}"), "Ocean skipper")
    appoint(firm.tom, :deckhand)
    wait(2m)
    expect level_of(firm.zanele) == :ocean_skipper
  })
}

test "a slow reference doesn't bring back one that was withdrawn" with scenarios, test_tabs {
  set_time_limit(2m)
  play(() => {
    firm = sample_firm()
    (profile, entries) = ("/crew/{firm.zanele.id}?show=received", entry_count(firm.tom))
    (slow, other) = (slow_tab(firm.lerato, profile), firm.lerato.client.open_tab(profile))
    press_vouch(slow, "Zanele Nkosi", "Quick to learn")
    press_vouch(other, "Zanele Nkosi", "Quick to learn")
    other.click("Withdraw your reference for Zanele Nkosi")
    other.click("Withdraw it")
    wait(2m)
    expect level_of(firm.zanele) is none and entry_count(firm.tom) == entries + 2
    expect says_it_has_changed(slow) and slow.value("What you saw") == "Quick to learn"

    slow.set_network(:lost_reply(1))
    slow.click("Save reference")
    wait(2m)
    expect level_of(firm.zanele) == :deckhand and entry_count(firm.tom) == entries + 3
    expect slow.count(css("dialog")) == 0 and slow.count(css(".reference")) == 2
  })
}

test "a slow reference is saved when only its preview is out of date" with scenarios, test_tabs {
  set_time_limit(2m)
  play(() => {
    firm = sample_firm()
    asking = Server.profiles.one(firm.zanele.id)
    press_vouch(slow_tab(firm.lerato, "/crew/{firm.zanele.id}"), "Zanele Nkosi", "Quick to learn")
    withdraw(firm.sipho, firm.tom.client.send(asking).received[0].id)
    wait(2m)
    expect firm.tom.client.send(asking).received.map(it => it.remarks) == ["Quick to learn"]
    expect level_of(firm.zanele) is none
  })
}

// ## Passages

test "a slow \"I wasn't\" doesn't undo a later confirmation" with scenarios, test_tabs {
  play(() => {
    (ann, bo) = (hand("Ann"), hand("Bo"))
    id = log_passage(ann, [bo], voyage("2027-01-04", "2027-01-20"))
    phone = bo.client.open_tab(each("/", "/passages/{id}"), browser: "phone")
    phone.set_network(:late_request(20s))
    phone.click("I wasn't aboard Petrel")
    laptop = bo.client.open_tab("/passages/{id}")
    laptop.click("I was aboard Petrel")
    wait(2m)
    expect bo.client.send(Server.profiles.one(bo.id)).miles == 800
    expect phone.screen().contains("You've since confirmed this passage")

    laptop.click("I wasn't aboard")
    laptop.click("Come off")
    expect laptop.texts(css(".crew a")) == ["Ann"]
    expect bo.client.send(Server.profiles.one(bo.id)).miles == 0
  })
}

test "a slow Remove has nothing left to do once that shipmate has come off, and isn't refused"
    with scenarios, test_tabs {
  set_time_limit(2m)
  play(() => {
    firm = sample_firm()
    albatross = firm.zanele.client.send(Server.home.agenda()).to_confirm[0].id
    slow = slow_tab(firm.anika, "/passages/{albatross}")
    slow.click("Remove Zanele Nkosi")
    firm.zanele.client.open_tab("/").click("I wasn't aboard Albatross")
    wait(2m)
    expect slow.texts(css(".crew a")) == ["Anika Joubert", "Lerato Khumalo"]
    expect not is_refused(slow)
  })
}

test "a slow Delete doesn't cancel a delivery that has since been logged as that passage"
    with scenarios, test_tabs {
  play(() => {
    (manager, ann) = (the_manager(), hand("Ann", :ocean_skipper))
    (job, id) = (skippered(manager, ann), sail([ann]))
    slow = slow_tab(ann, "/passages/{id}")
    press_delete_passage(slow)
    job.link(ann, id)
    wait(2m)
    expect job.standing() == :logged and says_it_has_changed(slow)
  })
}

// ## Deliveries

test "a late answer doesn't undo a later one, even if the place has changed back" with scenarios {
  play(() => {
    (manager, ann) = (the_manager(), hand("Ann", :ocean_skipper))
    job = plan_job(manager, petrel())
    job.offer(0, ann.id)
    (accepting, declining) =
      (Server.crewing.accept(job.id, job.terms(0)), Server.crewing.give_up(job.id, job.place(0)))
    job.accept(0, ann)
    expect ann.client.send(declining) fails e and e.code == "changed_elsewhere"
    job.give_up(0, ann)
    job.offer(0, ann.id)
    for late in [accepting, declining] {
      expect ann.client.send(late) fails e and e.code == "changed_elsewhere"
    }

    expect job.holders() == [:offered(ann.id)]
  })
}

test "Accept is stopped by new details, even if they've changed back, and not by other places"
    with scenarios {
  play(() => {
    (manager, ann, bo) = (the_manager(), hand("Ann"), hand("Bo"))
    job = plan_job(manager, petrel(), [:ocean_skipper, none, none])
    job.offer(2, ann.id)
    stale = job.terms(2)
    for details in [Voyage { ..petrel(), miles: 1_701 }, petrel()] {
      job.change(details)
      expect ann.client.send(Server.crewing.accept(job.id, stale)) fails e
        and e.code == "changed_elsewhere"
    }

    fresh = job.terms(2)
    job.change(petrel())
    job.remove_place(1)
    job.add_place(none)
    job.book(2, bo)
    ann.client.send(Server.crewing.accept(job.id, fresh))
    expect job.holders() == [:nobody, :accepted(ann.id), :accepted(bo.id)]
  })
}

test "a late Cancel is stopped by a restoring or by new details, and not by a new place"
    with scenarios {
  play(() => {
    (job, office) = (plan_job(the_manager(), petrel()), the_manager().client)
    late = Server.deliveries.cancel(job.id, job.revision())
    if each(false, true) {
      job.cancel()
      job.restore()
    } else {
      job.change(Voyage { ..petrel(), miles: 1_701 })
    }

    expect office.send(late) fails e and e.code == "changed_elsewhere"
    fresh = Server.deliveries.cancel(job.id, job.revision())
    job.add_place(none)
    office.send(fresh)
    expect job.standing() == :canceled
  })
}

test "a late Cancel or Restore is refused in Stet's words, and a late form in the delivery's"
    with scenarios {
  play(() => {
    job = plan_job(the_manager(), petrel())
    (office, stale) = (job.manager.client, job.revision())
    job.cancel()
    job.restore()
    expect office.send(Server.deliveries.change(job.id, stale, Edit.of(petrel(), petrel()))) fails e
      and e.message == "This delivery has changed since you saw it. Look again."
    expect office.send(Server.deliveries.cancel(job.id, stale)) fails e
      and e.message == usual_refusal
    job.cancel()
    expect office.send(Server.deliveries.restore(job.id, stale)) fails e
      and e.message == usual_refusal
  })
}

const usual_refusal = "That didn't go through, because this has changed since you saw it. Please check it and try again."

test "a slow Add a place is saved, even if one like it has since come and gone"
    with scenarios, test_tabs {
  set_time_limit(2m)
  play(() => {
    job = crewed_petrel(sample_firm())
    (crew, slow) = (job.holders(), slow_tab(job.manager, "/deliveries/{job.id}"))
    slow.click("Add a place")
    slow.click("Deckhand")
    slow.click("Add place")
    job.add_place(:deckhand)
    job.remove_place(3)
    expect job.standing() == :ready
    wait(2m)
    expect job.holders() == crew + [Holder.nobody] and job.standing() == :needs_crew
    expect job.card().places[3].place.needs == :deckhand and not is_refused(slow)
  })
}

// ## Each press against each decision
// This holds up each press that decides something, while each decision about the same thing is made
// and then changed back. It goes only by what the screens show, and leaves out a delivery's places.

// These are about Tom's account, Ann's invitation, Bo's appointment, Cy's reference for Bo, Di's
// profile, a passage of Ed's, Flo's berth on one of Gus's, and a delivery that Sam is to skipper.
table Press       | who: Str  | button: Str                           | field: Str? {
  promote         | "Manager" | "Make tom@example.com a manager"      | none
  demote          | "Manager" | "Make tom@example.com a sailor"       | none
  mark_as_left    | "Manager" | "Mark tom@example.com as having left" | none
  let_in          | "Manager" | "Let tom@example.com in"              | none
  invite_manager  | "Manager" | "Invite"                              | "Their email"
  invite_sailor   | "Manager" | "Invite"                              | "Their email"
  promote_invitee | "Manager" | "Make ann@example.com a manager"      | none
  delete_invitee  | "Manager" | "Delete ann@example.com"              | none
  appoint         | "Manager" | "Appoint"                             | "Reason (optional)"
  end_appointment | "Manager" | "Change Bo's appointment"             | none
  vouch           | "Cy"      | "Vouch for Bo"                        | "What you saw"
  reword          | "Cy"      | "Reword your reference for Bo"        | "What you saw"
  advise          | "Cy"      | "Reword your reference for Bo"        | "Private advice (optional)"
  withdraw        | "Cy"      | "Withdraw your reference for Bo"      | none
  edit_profile    | "Di"      | "Save profile"                        | "Home port"
  log_passage     | "Ed"      | "Log passage"                         | "Yacht"
  correct         | "Ed"      | "Correct"                             | "Yacht"
  delete_passage  | "Ed"      | "Delete"                              | none
  confirm         | "Flo"     | "I was aboard Petrel"                 | none
  confirm_at_home | "Flo"     | "I was aboard Petrel"                 | none
  deny            | "Flo"     | "I wasn't aboard Petrel"              | none
  come_off        | "Flo"     | "I wasn't aboard"                     | none
  add_shipmate    | "Gus"     | "Add a shipmate"                      | none
  remove_shipmate | "Gus"     | "Remove Flo"                          | none
  change_details  | "Manager" | "Change details"                      | "Yacht"
  log_delivery    | "Sam"     | "Log delivery"                        | "Yacht"
  delete_arrival  | "Sam"     | "Delete"                              | none
  cancel          | "Manager" | "Cancel delivery"                     | none
  restore         | "Manager" | "Restore delivery"                    | none
}

// `way_in` brings a situation about. Each of its `loops` begins with a press that can then be made,
// and ends with everything as it was.
data Situation { way_in: List<Press> = [], loops: List<List<Press>> }

const situations: List<Situation> = [
  Situation { loops: [[:promote, :demote], [:mark_as_left, :let_in]] },
  Situation {
    way_in: [:promote],
    loops: [[:demote, :promote], [:mark_as_left, :let_in, :promote]],
  },
  Situation { way_in: [:mark_as_left], loops: [[:let_in, :mark_as_left]] },
  Situation { loops: [[:invite_manager, :delete_invitee], [:invite_sailor, :delete_invitee]] },
  Situation {
    way_in: [:invite_sailor],
    loops: [
      [:invite_manager, :invite_sailor],
      [:promote_invitee, :invite_sailor],
      [:delete_invitee, :invite_sailor],
    ],
  },
  Situation { loops: [[:appoint, :end_appointment]] },
  Situation { way_in: [:appoint], loops: [[:appoint], [:end_appointment, :appoint]] },
  Situation { loops: [[:vouch, :withdraw]] },
  Situation {
    way_in: [:vouch],
    loops: [[:reword, :reword], [:advise, :advise], [:withdraw, :vouch]],
  },
  Situation { loops: [[:edit_profile, :edit_profile]] },
  Situation { loops: [[:log_passage, :delete_passage]] },
  Situation {
    way_in: [:log_passage],
    loops: [[:correct, :correct], [:delete_passage, :log_passage]],
  },
  Situation {
    loops: [
      [:confirm, :come_off, :add_shipmate],
      [:confirm_at_home, :come_off, :add_shipmate],
      [:deny, :add_shipmate],
      [:remove_shipmate, :add_shipmate],
    ],
  },
  Situation { way_in: [:confirm], loops: [[:come_off, :add_shipmate, :confirm]] },
  Situation { way_in: [:deny], loops: [[:add_shipmate, :deny]] },
  Situation {
    loops: [
      [:change_details, :change_details],
      [:log_delivery, :delete_arrival, :restore],
      [:cancel, :restore],
    ],
  },
  Situation { way_in: [:cancel], loops: [[:restore, :cancel]] },
]

data Story {
  hands: Map<Text, Hand>,
  with_bo: Text,
  with_flo: Text,
  job: Job,
  device_count: Int = 0,
}

fn begin_story() -> Story {
  (cy, bo, gus, flo) = (hand("Cy", :deckhand), hand("Bo"), hand("Gus"), hand("Flo"))
  (manager, sam, _) = (the_manager(), hand("Sam", :coastal_skipper), hand("Tom"))
  job = plan_job(manager, run_of("Dassie", "03-01", "03-01"))
  job.book(0, sam)
  with_bo = sail([cy, bo])
  with_flo = log_passage(gus, [flo], voyage("2027-01-04", "2027-01-20"))
  everyone = [
    ("Manager", manager), ("Bo", bo), ("Cy", cy), ("Di", hand("Di")), ("Ed", hand("Ed")),
    ("Flo", flo), ("Gus", gus), ("Sam", sam),
  ]

  Story { hands: Map.of(everyone, it => (Text(it.0), copy it.1)), with_bo, with_flo, job }
}

fn Story.hand(self, name: Str) -> Hand { @hands.get(name) else panic("{name} isn't in the story") }

fn Story.passage_of(self, name: Str) -> Text {
  @hand(name).client.send(Server.passage_views.list()).first_where(it => it.is_mine)?.id
    else panic("{name} has no passage")
}

fn Story.address_of(self, press: Press) -> Text {
  match press {
    :promote | :demote | :mark_as_left | :let_in => "/people"
    :invite_manager | :invite_sailor | :promote_invitee | :delete_invitee => "/people"
    :appoint => "/crew/{@hand("Bo").id}"
    :end_appointment => "/appointments"
    :vouch | :reword | :advise | :withdraw => "/passages/{@with_bo}"
    :edit_profile => "/account"
    :log_passage => "/log-passage"
    :correct | :delete_passage | :delete_arrival => "/passages/{@passage_of(press.who)}"
    :confirm_at_home => "/"
    :confirm | :deny | :come_off | :add_shipmate | :remove_shipmate => "/passages/{@with_flo}"
    :change_details | :log_delivery | :cancel | :restore => "/deliveries/{@job.id}"
  }
}

// Opens its screen on a device of its own.
fn Story.open(edit self, press: Press) -> BrowserTab {
  @device_count += 1
  @hand(press.who).client.open_tab(@address_of(press), browser: "device {@device_count}")
}

// Makes the press, and returns what was typed.
fn Press.make(self, tab: BrowserTab) -> Text {
  match self {
    :promote => press_make_manager(tab, "tom")
    :promote_invitee => press_make_manager(tab, "ann")
    :mark_as_left => press_mark_as_left(tab, "tom")
    :invite_manager | :invite_sailor => {
      press_invite(tab, if self is :invite_manager { "manager" } else { "sailor" })
      return "ann@example.com"
    }
    :appoint => press_appoint(tab, "Deckhand", "Skua")
    :vouch => press_vouch(tab, "Bo", "Skua")
    :log_passage => {
      type_voyage(tab, Voyage { ..voyage("2027-02-01", "2027-02-03"), yacht: "Skua" })
      tab.click("Log passage")
    }
    :edit_profile => return @retype(tab, "Save profile")
    :reword | :advise | :correct | :change_details | :log_delivery => {
      tab.click(@button)
      return @retype(tab, if self is :log_delivery { "Log passage" } else { "Save" })
    }
    :add_shipmate => {
      tab.type(@button, "Flo")
      tab.click(role(:option, "Flo"))
    }
    else => {
      tab.click(@button)
      for answer in answers(self) { tab.click(answer) }
    }
  }

  "Skua"
}

fn answers(press: Press) -> List<Text> {
  match press {
    :delete_invitee => ["Delete invitation"]
    :end_appointment => ["No appointment", "End appointment"]
    :withdraw => ["Withdraw it"]
    :delete_passage | :delete_arrival => ["Delete passage"]
    :come_off => ["Come off"]
    :cancel => ["Cancel it"]
    :restore => ["Restore it"]
    else => []
  }
}

// Makes it again from the same tab, where its form is still open. Returns false if that has gone,
// along with what it was about.
fn Press.repeat(self, tab: BrowserTab) -> Bool {
  has_form = @field is not none or self is :end_appointment | :withdraw
  submit = css("main form .primary, main form .danger")
  if not tab.is_visible(if has_form { submit } else { @button }) { return false }
  if has_form { tab.click(submit) } else { _ = @make(tab) }
  true
}

// A second retyping changes it back.
fn Press.retype(self, tab: BrowserTab, save: Str) -> Text {
  field = @field else panic("this press has no field")
  was = tab.value(field)
  text = if was.strip_suffix("Tern") is some(first) { Text(first) } else { "{was}Tern" }
  tab.type(field, text)
  tab.click(save)
  text
}

fn is_refused(tab: BrowserTab) -> Bool {
  not tab.texts(css(".form-error, .field-error, #notices")).join("").is_blank()
}

fn Story.decide(edit self, presses: [Press]) {
  for press in presses {
    tab = @open(press)
    _ = press.make(tab)
    expect (press, is_refused(tab)) == (press, false)
    tab.close()
  }
}

// Returns the tab, and what was typed in it.
fn Story.press_slowly(edit self, press: Press) -> (BrowserTab, Text) {
  tab = @open(press)
  tab.set_network(:late_request(20s))
  (tab, press.make(tab))
}

// All that the presses can change.
fn Story.records(self) -> List<Text> {
  (manager, cy) = (@hand("Manager").client, @hand("Cy").client)
  [
    manager.post_call(Server.people.list()),
    manager.post_call(Server.crew.list()),
    manager.post_call(Server.logbook.page(none, none)),
    manager.post_call(Server.passage_views.list()),
    manager.post_call(Server.passage_views.one(@with_flo)),
    manager.post_call(Server.delivery_views.one(@job.id)),
    cy.post_call(Server.passage_views.one(@with_bo)),
  ].map(reply => copy reply.body)
}

test "a slow press is refused, and keeps its typing, if the same thing has been decided since"
    with scenarios, test_tabs {
  set_time_limit(5m)
  Situation { way_in, loops } = situations[each(0..situations.size)]
  (press, meanwhile) = (loops[each(0..loops.size)][0], loops[each(0..loops.size)])
  play(() => {
    var story = begin_story()
    story.decide(way_in)
    (slow, typed) = story.press_slowly(press)
    story.decide(meanwhile)
    decided = story.records()
    wait(2m)
    expect story.records() == decided and is_refused(slow)
    if press.field is some(field) {
      // If its whole screen has gone, the page quotes it.
      expect (slow.is_visible(field) and slow.value(field) == typed)
        or slow.screen().contains(typed)
    }

    if press.repeat(slow) {
      expect story.records() != decided
    } else {
      expect meanwhile[0] is :withdraw | :delete_passage
    }
  })
}

test "a slow press works if only other things have been decided since" with scenarios, test_tabs {
  set_time_limit(5m)
  Situation { way_in, loops } = situations[each(0..situations.size)]
  press = loops[each(0..loops.size)][0]
  play(() => {
    var story = begin_story()
    story.decide(way_in)
    (slow, _) = story.press_slowly(press)
    story.decide_other_things()
    before = story.records()
    wait(2m)
    expect story.records() != before and not is_refused(slow)
  })
}

// These are of the same kinds as the presses, and by the same people.
fn Story.decide_other_things(self) {
  (manager, cy, gus, ed) = (@hand("Manager"), @hand("Cy"), @hand("Gus"), @hand("Ed"))
  hal = hand("Hal", :deckhand)
  mark_as_left(manager, hal.id)
  let_in(manager, hal.id)
  again = sail([cy, @hand("Bo")], month: 2)
  withdraw(cy, vouch(cy, @hand("Bo"), again, :deckhand))
  add_shipmate(gus, @with_flo, hal.id)
  delete_passage(ed, sail([ed], month: 2))
  plan_job(manager, run_of("Skua", "03-01", "03-01")).cancel()
}
