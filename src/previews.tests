// Before a reference, a withdrawal or an appointment, people are shown what would come of it.
import calls { Seen }
import test_tabs { css }
import server/scenarios
import ../share/level { Level }
import ./appointments
import ./crew
import ./firm { appoint, Hand, hand, level_of, sail, the_manager, up_to_date, vouch }
import ./fleet { crewed_petrel, petrel, plan_job, run_of }
import ./main { play }
import ./references { Words }
import ./roll { Shift }
import ./sample { sample_firm }

// ## The levels that would move

type Seat = Int where 0 <= it <= 3

// A sailor vouches for a shipmate, or withdraws their reference if they already have one.
type Step = appoint(Seat, Level?) | toggle(Seat, Seat, Level)

data Story {
  manager: Hand,
  crew: List<Hand>,
  passage_id: Text,
  written: Map<(Int, Int), Text> = Map(),
}

// Takes the step, and returns the preview that was shown for it, or none if it's refused.
fn Story.take_step(edit self, step: Step) -> List<Shift>? {
  match step {
    :appoint(seat, level) => {
      decision = @manager.client.send(Server.appointments.decision(@crew[seat].id))
      @manager.client.send(Server.appointments.set(Seen.of(decision), level))
      decision.choices.first_where(it => it.level == level)?.shifts
    }
    :toggle(writer, sailor, level) => @toggle(writer, sailor, level)
  }
}

fn Story.toggle(edit self, writer: Seat, sailor: Seat, level: Level) -> List<Shift>? {
  (client, sailor_id) = (copy @crew[writer].client, copy @crew[sailor].id)
  if @written.swap_remove((writer, sailor)) is some(id) {
    withdrawal = client.send(Server.references.withdrawal(id))
    client.send(Server.references.withdraw(Seen.of(withdrawal)))
    return withdrawal.shifts
  }

  option = client.send(Server.references.options(sailor_id)).options[Int(level)]
  writing =
    Server.references.write(@passage_id, sailor_id, up_to_date(), Words { remarks: "Sound" }, level)
  if writer == sailor or not option.is_allowed {
    expect client.send(writing) fails e and e.kind is :forbidden
    return none
  }

  @written[(writer, sailor)] = client.send(writing)
  option.shifts
}

fn Story.levels(self) -> Map<Text, Level?> {
  Map.of(@manager.client.send(Server.crew.list()), row => (row.id, row.level))
}

test "whatever people do, the levels move just as the preview said" (steps: [Step; 30])
    with scenarios {
  set_time_limit(5m)
  play(() => {
    crew = [hand("Ann", :ocean_skipper), hand("Bo", :coastal_skipper), hand("Cy"), hand("Di")]
    var story = Story { passage_id: sail(crew), crew, manager: the_manager() }
    for step in steps {
      var expected = story.levels()
      for shift in story.take_step(step) else [] {
        expect expected.get(shift.sailor_id) == some(shift.from)
        expected[shift.sailor_id] = shift.to
      }

      expect story.levels() == expected
    }
  })
}

test "a withdrawal is stopped if more has come to rest on the reference" with scenarios {
  play(() => {
    (ann, bo, cy) = (hand("Ann", :deckhand), hand("Bo", :deckhand), hand("Cy"))
    passage = sail([ann, bo, cy])
    harmless = ann.client.send(Server.references.withdrawal(vouch(ann, cy, passage, :deckhand)))
    _ = vouch(bo, cy, passage, :deckhand)
    expect ann.client.send(Server.references.withdraw(Seen.of(harmless))) fails e
      and e.message.contains("Look again")
    expect level_of(cy) == :deckhand
  })
}

// ## The places that would be put at risk

test "a withdrawal names the places that it will put at risk, and the risk lifts with the levels"
    with scenarios, test_tabs {
  play(() => {
    firm = sample_firm()
    job = crewed_petrel(firm)
    tab = firm.pieter.client.open_tab("/crew/{firm.anika.id}?show=received")
    tab.click("Withdraw your reference for Anika Joubert")
    expect tab.texts(css("dialog .shifts li")) == [
      "Anika Joubert: Ocean skipper → Unrated",
      "Sipho Dlamini: Coastal skipper → Unrated",
      "Lerato Khumalo: Watch leader → Unrated",
      "Tom Fairweather: Deckhand → Unrated",
    ]
    expect tab.texts(css(".endangered li")) == [
      "Anika Joubert: ocean skipper on Petrel, departing Mar 10, 2027",
      "Lerato Khumalo: watch leader on Petrel, departing Mar 10, 2027",
    ]
    tab.click("Withdraw it")

    office = firm.manager.client.open_tab("/")
    expect office.texts(css(".at-risk :is(h3, li)")) == [
      "Petrel is at risk",
      "Anika Joubert is no longer qualified as ocean skipper.",
      "Lerato Khumalo is no longer qualified as watch leader.",
    ]
    appoint(firm.anika, :coastal_skipper)
    office.reload()
    expect office.texts(css(".at-risk li a")) == ["Anika Joubert"]
    tab.click("Vouch for Anika Joubert")
    tab.click("Ocean skipper")
    tab.type("What you saw", "I was wrong to doubt her.")
    tab.click("Save reference")
    expect job.standing() == :ready
  })
}

test "an appointment's list of places goes out of date, and leaves out offers"
    with scenarios, test_tabs {
  play(() => {
    firm = sample_firm()
    (job, office) = (crewed_petrel(firm), firm.manager.client)
    stale = Seen.of(office.send(Server.appointments.decision(firm.yusuf.id)))
    tab = office.open_tab("/appointments")
    tab.click("Change Yusuf Abrahams's appointment")
    expect tab.count(css(".endangered")) == 0
    tab.click("No appointment")
    expect tab.texts(css(".endangered li"))
      == ["Lerato Khumalo: watch leader on Petrel, departing Mar 10, 2027"]

    job.give_up(1, firm.lerato)
    expect job.standing() == :needs_crew
    expect office.send(Server.appointments.set(stale, none)) fails e
      and e.code == "changed_elsewhere"
    job.offer(1, firm.sipho.id)
    tab.reload()
    tab.click("Change Yusuf Abrahams's appointment")
    tab.click("No appointment")
    expect tab.count(css(".endangered")) == 0
    tab.click("End appointment")
    expect job.accept(1, firm.sipho) fails e and e.message.contains("not qualified")
    expect job.standing() == :needs_crew
  })
}

test "a preview names only open deliveries' places for which the sailor is qualified until then"
    with scenarios {
  play(() => {
    (manager, ann) = (the_manager(), hand("Ann", :ocean_skipper))
    for (yacht, month, needs) in [
      ("Skua", "06", Level.coastal_skipper), ("Petrel", "05", :ocean_skipper),
      ("Dassie", "04", :watch_leader), ("Benguela", "07", :coastal_skipper),
    ] {
      job = plan_job(manager, run_of(yacht, "{month}-01", "{month}-09"), [:ocean_skipper, needs])
      job.book(1, ann)
      if yacht == "Benguela" { job.cancel() }
    }

    appoint(ann, :coastal_skipper)
    choices = manager.client.send(Server.appointments.decision(ann.id)).choices
    expect choices.map(it => it.endangered.map(place => place.yacht).join(" "))
      == ["Dassie Skua", "Dassie Skua", "Skua", "", ""]
  })
}

test "a withdrawal is stopped if a place has come to rest on it since its preview" with scenarios {
  play(() => {
    (ann, bo, cy) = (hand("Ann", :ocean_skipper), hand("Bo", :ocean_skipper), hand("Cy"))
    passage = sail([ann, bo, cy])
    ids = [copy ann, bo].map(writer => vouch(writer, cy, passage, :ocean_skipper))
    stale = Seen.of(ann.client.send(Server.references.withdrawal(ids[0])))
    plan_job(the_manager(), petrel()).book(0, cy)
    expect ann.client.send(Server.references.withdraw(stale)) fails e
      and e.message.starts_with("The places that rest on this reference have changed.")
  })
}
