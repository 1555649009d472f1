import test_tabs { css }
import server/saved_state
import server/scenarios { becomes_true }
import ./firm { hand, sail, vouch, voyage, withdraw }
import ./main { play }
import ./rating { drawn_evidence, Evidence, Seat }
import ./rows { Appointment, Passage, Person, Reference }
import ./sample { sample_firm }

test "a profile's chain leads back to the appointments, with each person once"
    with scenarios, test_tabs {
  play(() => {
    firm = sample_firm()
    tab = firm.tom.client.open_tab("/crew/{firm.lerato.id}")
    expect tab.texts(css(".links strong")) == [
      "Lerato Khumalo", "Sipho Dlamini", "Anika Joubert", "Yusuf Abrahams", "Pieter van Wyk",
      "Thandi Mokoena",
    ]
    expect tab.texts(css(".links li:not(.anchored) p")) == [
      "Vouched for as watch leader by Sipho Dlamini Cape Town to Walvis Bay, arrived Sep 13, 2026",
      "Vouched for as coastal skipper by Thandi Mokoena Cape Town to Walvis Bay, arrived Sep 13, 2026",
      "Vouched for as coastal skipper by Yusuf Abrahams Durban to Cape Town, arrived May 11, 2026",
      "Vouched for as ocean skipper by Anika Joubert Durban to Cape Town, arrived May 11, 2026",
      "Vouched for as ocean skipper by Pieter van Wyk Cape Town to Tortola, arrived Mar 16, 2026",
      "Vouched for as ocean skipper by Thandi Mokoena Cape Town to Tortola, arrived Mar 16, 2026",
    ]
    expect tab.count(css(".anchored p", text: "Appointed by Marike de Villiers on Mar 1, 2027"))
      == 3
    expect tab.texts(css(".knot .name")) == tab.texts(css(".links strong")) + ["Marike de Villiers"]
    expect tab.texts(css(".knot.top text")) == ["Lerato Khumalo", "Watch leader"]
    expect tab.count(css(".knot.top .stripe")) == 2
    expect (tab.count(css(".rope")), tab.count(css(".rope.appoints"))) == (9, 3)

    tab.visit("/crew/{firm.zanele.id}")
    expect tab.count(css(".links li")) == 0 and tab.has_text(css("main"), "There's no chain yet.")
  })
}

test "when a cited reference is withdrawn, a spare one takes its place" with scenarios, test_tabs {
  play(() => {
    (ann, bo, cy, di) =
      (hand("Ann", :deckhand), hand("Bo", :deckhand), hand("Cy", :deckhand), hand("Di"))
    passage = sail([ann, bo, cy, di])
    ids = [copy ann, bo, cy].map(writer => vouch(writer, di, passage, :deckhand))
    tab = di.client.open_tab("/crew/{di.id}")
    expect tab.texts(css(".links strong")) == ["Di", "Ann", "Bo"]
    withdraw(ann, ids[0])
    expect becomes_true(15s, () => tab.texts(css(".links strong")) == ["Di", "Bo", "Cy"])
  })
}

test "in the drawing, each card is below those that rest on it" with scenarios, test_tabs {
  play(() => {
    firm = sample_firm()
    tab = firm.tom.client.open_tab("/crew/{firm.sipho.id}")
    cards = tab.bounding_boxes(css(".knot > rect:first-child"))
    expect tab.texts(css(".knot .name")).map(name => Text(name.cut(' ').0))
      == ["Sipho", "Anika", "Yusuf", "Pieter", "Thandi", "Marike"]
    expect cards[0].y < cards[1].y < cards[2].y and cards[4].y < cards[5].y
    expect cards[2].y == cards[3].y and cards[3].y == cards[4].y
    expect cards.all(card => cards.count(other => other.overlaps(card)) == 1)
  })
}

// ## On drawn firms

// Each reference comes from a passage of its own, which has the same id.
fn firm_with(evidence: Evidence) -> State {
  var db = State {}
  for id in ["0", "1", "2", "3", "4", "5", "meg"] {
    db.people.insert(id, Person("No. {id}", :active))
  }

  for id, level in evidence.appointments {
    db.appointments.insert(id, Appointment {
      level,
      reason: "Knows {id}",
      manager_id: "meg",
      made_at: Moment.epoch(),
    })
  }

  for at, Vouch { id, writer_id, sailor_id, level } in evidence.vouches {
    db.passages.insert(id, Passage {
      voyage: voyage("2026-01-04", "2026-01-20", miles: at + 1),
      logger_id: writer_id,
    })

    db.references.insert(id, Reference {
      writer_id,
      sailor_id,
      passage_id: id,
      level,
      remarks: "Sound",
      written_at: Moment.epoch(),
    })
  }

  db
}

// Follows every branch down from this step, as a reader would, and returns whom it met.
fn follow(db: State, steps: [Step], at: Int) -> List<Text> {
  step = steps[at]
  (id, level) = (step.sailor.id, step.sailor.level else panic("an unrated sailor is in a chain"))
  var met: List<Text> = [id]
  match step.support {
    :appointed(anchor) => {
      expect db.appointments.get(id)?.level == level and step.height == 0
      expect anchor.manager.name == "No. meg" and anchor.reason == "Knows {id}"
    }
    :vouched(citations) => {
      expect citations.size == 2 and citations[0].writer.id != citations[1].writer.id
      var highest = 0
      for cited in citations {
        saved = db.references.get(cited.passage_id) else panic("no such reference")
        expect (saved.writer_id, saved.sailor_id, saved.level) == (cited.writer.id, id, cited.level)
        expect db.passages.get(cited.passage_id)?.voyage == cited.voyage
        expect reaches(cited.level, level) and reaches(cited.writer.level, level)

        lower = steps.find_where(it => it.sailor == cited.writer) else panic("a branch ends early")
        expect lower > at
        highest = max(highest, steps[lower].height)
        met += follow(db, steps, lower)
      }

      expect step.height == highest + 1
    }
  }

  met
}

// The claim on `of` says nothing of a call that fails or panics, or of a step that nobody cites.
test "every branch of a chain ends at an appointment, and it shows nobody else" (
  appointed: [Level; 3],
  vouched: [(Seat, Seat, Level); 24],
) {
  db = firm_with(drawn_evidence(appointed, vouched))
  viewer = access.actor(db, saved_state.fake_tx("meg", Moment.epoch()))
  roll = Roll(db, viewer)
  for id in roll.people.keys() {
    steps = of(db, viewer, roll, id)
    expect steps.first()?.sailor == roll.level(id).map(_ => roll.sailor(id))
    if steps.is_empty() { continue }
    expect Set.of(follow(db, steps, 0)).size == steps.size
  }
}
