// Holds up each press that decides something, while each decision about the same thing is made and
// then changed back. It goes only by what the screens show. A delivery's places are in
// src/crewing.tests.
import test_tabs { BrowserTab, css, role }
import server/scenarios { wait }
import ./firm {
  add_shipmate, delete_passage, Hand, hand, let_in, log_passage, mark_as_left, sail, the_manager,
  vouch, voyage, withdraw,
}
import ./fleet { Job, plan_job, run_of }
import ./main { play }
import ./passage_views
import ./people
import ./crew
import ./logbook
import ./delivery_views
import ./presses {
  press_appoint, press_invite, press_make_manager, press_mark_as_left, press_vouch, type_voyage,
}
import ./rows { Voyage }

// These are about Tom's account, Ann's invitation, Bo's appointment, Cy's reference for Bo, Di's
// profile, a passage of Ed's, Flo's berth on one of Gus's, and a delivery that Sam is to skipper.
table Press       | who: Str  | button: Str                           | field: Str? {
  promote         | "Manager" | "Make tom@example.com a manager"      | none
  demote          | "Manager" | "Make tom@example.com a sailor"       | none
  mark_as_left    | "Manager" | "Mark tom@example.com as having left" | none
  let_in          | "Manager" | "Let tom@example.com in"              | none
  invite_manager  | "Manager" | "Invite"                              | "Their email"
  invite_sailor   | "Manager" | "Invite"                              | "Their email"
  promote_invitee | "Manager" | "Make ann@example.com a manager"      | none
  delete_invitee  | "Manager" | "Delete ann@example.com"              | none
  appoint         | "Manager" | "Appoint"                             | "Reason (optional)"
  end_appointment | "Manager" | "Change Bo's appointment"             | none
  vouch           | "Cy"      | "Vouch for Bo"                        | "What you saw"
  reword          | "Cy"      | "Reword your reference for Bo"        | "What you saw"
  advise          | "Cy"      | "Reword your reference for Bo"        | "Private advice (optional)"
  withdraw        | "Cy"      | "Withdraw your reference for Bo"      | none
  edit_profile    | "Di"      | "Save profile"                        | "Home port"
  log_passage     | "Ed"      | "Log passage"                         | "Yacht"
  correct         | "Ed"      | "Correct"                             | "Yacht"
  delete_passage  | "Ed"      | "Delete"                              | none
  confirm         | "Flo"     | "I was aboard Petrel"                 | none
  confirm_at_home | "Flo"     | "I was aboard Petrel"                 | none
  deny            | "Flo"     | "I wasn't aboard Petrel"              | none
  come_off        | "Flo"     | "I wasn't aboard"                     | none
  add_shipmate    | "Gus"     | "Add a shipmate"                      | none
  remove_shipmate | "Gus"     | "Remove Flo"                          | none
  change_details  | "Manager" | "Change details"                      | "Yacht"
  log_delivery    | "Sam"     | "Log delivery"                        | "Yacht"
  delete_arrival  | "Sam"     | "Delete"                              | none
  cancel          | "Manager" | "Cancel delivery"                     | none
  restore         | "Manager" | "Restore delivery"                    | none
}

// `way_in` brings a situation about. Each of its `loops` begins with a press that can then be made,
// and ends with everything as it was.
data Situation { way_in: List<Press> = [], loops: List<List<Press>> }

const situations: List<Situation> = [
  Situation { loops: [[:promote, :demote], [:mark_as_left, :let_in]] },
  Situation {
    way_in: [:promote],
    loops: [[:demote, :promote], [:mark_as_left, :let_in, :promote]],
  },
  Situation { way_in: [:mark_as_left], loops: [[:let_in, :mark_as_left]] },
  Situation { loops: [[:invite_manager, :delete_invitee], [:invite_sailor, :delete_invitee]] },
  Situation {
    way_in: [:invite_sailor],
    loops: [
      [:invite_manager, :invite_sailor],
      [:promote_invitee, :invite_sailor],
      [:delete_invitee, :invite_sailor],
    ],
  },
  Situation { loops: [[:appoint, :end_appointment]] },
  Situation { way_in: [:appoint], loops: [[:appoint], [:end_appointment, :appoint]] },
  Situation { loops: [[:vouch, :withdraw]] },
  Situation {
    way_in: [:vouch],
    loops: [[:reword, :reword], [:advise, :advise], [:withdraw, :vouch]],
  },
  Situation { loops: [[:edit_profile, :edit_profile]] },
  Situation { loops: [[:log_passage, :delete_passage]] },
  Situation {
    way_in: [:log_passage],
    loops: [[:correct, :correct], [:delete_passage, :log_passage]],
  },
  Situation {
    loops: [
      [:confirm, :come_off, :add_shipmate],
      [:confirm_at_home, :come_off, :add_shipmate],
      [:deny, :add_shipmate],
      [:remove_shipmate, :add_shipmate],
    ],
  },
  Situation { way_in: [:confirm], loops: [[:come_off, :add_shipmate, :confirm]] },
  Situation { way_in: [:deny], loops: [[:add_shipmate, :deny]] },
  Situation {
    loops: [
      [:change_details, :change_details],
      [:log_delivery, :delete_arrival, :restore],
      [:cancel, :restore],
    ],
  },
  Situation { way_in: [:cancel], loops: [[:restore, :cancel]] },
]

data Story {
  hands: Map<Text, Hand>,
  with_bo: Text,
  with_flo: Text,
  job: Job,
  device_count: Int = 0,
}

fn begin_story() -> Story {
  (cy, bo, gus, flo) = (hand("Cy", :deckhand), hand("Bo"), hand("Gus"), hand("Flo"))
  (manager, sam, _) = (the_manager(), hand("Sam", :coastal_skipper), hand("Tom"))
  job = plan_job(manager, run_of("Dassie", "03-01", "03-01"))
  job.book(0, sam)
  with_bo = sail([cy, bo])
  with_flo = log_passage(gus, [flo], voyage("2027-01-04", "2027-01-20"))
  everyone = [
    ("Manager", manager), ("Bo", bo), ("Cy", cy), ("Di", hand("Di")), ("Ed", hand("Ed")),
    ("Flo", flo), ("Gus", gus), ("Sam", sam),
  ]

  Story { hands: Map.of(everyone, it => (Text(it.0), copy it.1)), with_bo, with_flo, job }
}

fn Story.hand(self, name: Str) -> Hand { @hands.get(name) else panic("{name} isn't in the story") }

fn Story.passage_of(self, name: Str) -> Text {
  @hand(name).client.send(Server.passage_views.list()).first_where(it => it.is_mine)?.id
    else panic("{name} has no passage")
}

fn Story.address_of(self, press: Press) -> Text {
  match press {
    :promote | :demote | :mark_as_left | :let_in => "/people"
    :invite_manager | :invite_sailor | :promote_invitee | :delete_invitee => "/people"
    :appoint => "/crew/{@hand("Bo").id}"
    :end_appointment => "/appointments"
    :vouch | :reword | :advise | :withdraw => "/passages/{@with_bo}"
    :edit_profile => "/account"
    :log_passage => "/log-passage"
    :correct | :delete_passage | :delete_arrival => "/passages/{@passage_of(press.who)}"
    :confirm_at_home => "/"
    :confirm | :deny | :come_off | :add_shipmate | :remove_shipmate => "/passages/{@with_flo}"
    :change_details | :log_delivery | :cancel | :restore => "/deliveries/{@job.id}"
  }
}

// Opens its screen on a device of its own.
fn Story.open(edit self, press: Press) -> BrowserTab {
  @device_count += 1
  @hand(press.who).client.open_tab(@address_of(press), browser: "device {@device_count}")
}

// Makes the press, and returns what was typed.
fn Press.make(self, tab: BrowserTab) -> Text {
  match self {
    :promote => press_make_manager(tab, "tom")
    :promote_invitee => press_make_manager(tab, "ann")
    :mark_as_left => press_mark_as_left(tab, "tom")
    :invite_manager | :invite_sailor => {
      press_invite(tab, if self is :invite_manager { "manager" } else { "sailor" })
      return "ann@example.com"
    }
    :appoint => press_appoint(tab, "Deckhand", "Skua")
    :vouch => press_vouch(tab, "Bo", "Skua")
    :log_passage => {
      type_voyage(tab, Voyage { ..voyage("2027-02-01", "2027-02-03"), yacht: "Skua" })
      tab.click("Log passage")
    }
    :edit_profile => return @retype(tab, "Save profile")
    :reword | :advise | :correct | :change_details | :log_delivery => {
      tab.click(@button)
      return @retype(tab, if self is :log_delivery { "Log passage" } else { "Save" })
    }
    :add_shipmate => {
      tab.type(@button, "Flo")
      tab.click(role(:option, "Flo"))
    }
    else => {
      tab.click(@button)
      for answer in answers(self) { tab.click(answer) }
    }
  }

  "Skua"
}

fn answers(press: Press) -> List<Text> {
  match press {
    :delete_invitee => ["Delete invitation"]
    :end_appointment => ["No appointment", "End appointment"]
    :withdraw => ["Withdraw it"]
    :delete_passage | :delete_arrival => ["Delete passage"]
    :come_off => ["Come off"]
    :cancel => ["Cancel it"]
    :restore => ["Restore it"]
    else => []
  }
}

// Makes it again from the same tab, where its form is still open. Returns false if that has gone,
// along with what it was about.
fn Press.repeat(self, tab: BrowserTab) -> Bool {
  has_form = @field is not none or self is :end_appointment | :withdraw
  submit = css("main form .primary, main form .danger")
  if not tab.is_visible(if has_form { submit } else { @button }) { return false }
  if has_form { tab.click(submit) } else { _ = @make(tab) }
  true
}

// A second retyping changes it back.
fn Press.retype(self, tab: BrowserTab, save: Str) -> Text {
  field = @field else panic("this press has no field")
  was = tab.value(field)
  text = if was.strip_suffix("Tern") is some(first) { Text(first) } else { "{was}Tern" }
  tab.type(field, text)
  tab.click(save)
  text
}

fn is_refused(tab: BrowserTab) -> Bool {
  not tab.texts(css(".form-error, .field-error, #notices")).join("").is_blank()
}

fn Story.decide(edit self, presses: [Press]) {
  for press in presses {
    tab = @open(press)
    _ = press.make(tab)
    expect (press, is_refused(tab)) == (press, false)
    tab.close()
  }
}

// Returns the tab, and what was typed in it.
fn Story.press_slowly(edit self, press: Press) -> (BrowserTab, Text) {
  tab = @open(press)
  tab.set_network(:late_request(20s))
  (tab, press.make(tab))
}

// All that the presses can change.
fn Story.records(self) -> List<Text> {
  (manager, cy) = (@hand("Manager").client, @hand("Cy").client)
  [
    manager.post_call(Server.people.list()),
    manager.post_call(Server.crew.list()),
    manager.post_call(Server.logbook.page(none, none)),
    manager.post_call(Server.passage_views.list()),
    manager.post_call(Server.passage_views.one(@with_flo)),
    manager.post_call(Server.delivery_views.one(@job.id)),
    cy.post_call(Server.passage_views.one(@with_bo)),
  ].map(reply => copy reply.body)
}

test "a slow press is refused, and keeps its typing, if the same thing has been decided since"
    with scenarios, test_tabs {
  set_time_limit(5m)
  Situation { way_in, loops } = situations[each(0..situations.size)]
  (press, meanwhile) = (loops[each(0..loops.size)][0], loops[each(0..loops.size)])
  play(() => {
    var story = begin_story()
    story.decide(way_in)
    (slow, typed) = story.press_slowly(press)
    story.decide(meanwhile)
    decided = story.records()
    wait(2m)
    expect story.records() == decided and is_refused(slow)
    if press.field is some(field) {
      // If its whole screen has gone, the page quotes it.
      expect (slow.is_visible(field) and slow.value(field) == typed)
        or slow.screen().contains(typed)
    }

    if press.repeat(slow) {
      expect story.records() != decided
    } else {
      expect meanwhile[0] is :withdraw | :delete_passage
    }
  })
}

test "a slow press works if only other things have been decided since" with scenarios, test_tabs {
  set_time_limit(5m)
  Situation { way_in, loops } = situations[each(0..situations.size)]
  press = loops[each(0..loops.size)][0]
  play(() => {
    var story = begin_story()
    story.decide(way_in)
    (slow, _) = story.press_slowly(press)
    story.decide_other_things()
    before = story.records()
    wait(2m)
    expect story.records() != before and not is_refused(slow)
  })
}

// These are of the same kinds as the presses, and by the same people.
fn Story.decide_other_things(self) {
  (manager, cy, gus, ed) = (@hand("Manager"), @hand("Cy"), @hand("Gus"), @hand("Ed"))
  hal = hand("Hal", :deckhand)
  mark_as_left(manager, hal.id)
  let_in(manager, hal.id)
  again = sail([cy, @hand("Bo")], month: 2)
  withdraw(cy, vouch(cy, @hand("Bo"), again, :deckhand))
  add_shipmate(gus, @with_flo, hal.id)
  delete_passage(ed, sail([ed], month: 2))
  plan_job(manager, run_of("Skua", "03-01", "03-01")).cancel()
}
