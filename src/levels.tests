import calls { Seen }
import server/scenarios
import ./appointments
import ./crew
import ./firm { appoint, Hand, hand, sail, the_manager, up_to_date }
import ./main { play }
import ./references { Words }
import ./roll { Shift }

type Seat = Int where 0 <= it <= 3

// A sailor vouches for a shipmate, or withdraws their reference if they already have one.
type Step = appoint(Seat, Level?) | toggle(Seat, Seat, Level)

data Story {
  manager: Hand,
  crew: List<Hand>,
  passage_id: Text,
  written: Map<(Int, Int), Text> = Map(),
}

// Takes the step, and returns the preview that was shown for it, or none if it's refused.
fn Story.take_step(edit self, step: Step) -> List<Shift>? {
  match step {
    :appoint(seat, level) => {
      decision = @manager.client.send(Server.appointments.decision(@crew[seat].id))
      @manager.client.send(Server.appointments.set(Seen.of(decision), level))
      decision.choices.first_where(it => it.level == level)?.shifts
    }
    :toggle(writer, sailor, level) => @toggle(writer, sailor, level)
  }
}

fn Story.toggle(edit self, writer: Seat, sailor: Seat, level: Level) -> List<Shift>? {
  (client, sailor_id) = (copy @crew[writer].client, copy @crew[sailor].id)
  if @written.swap_remove((writer, sailor)) is some(id) {
    withdrawal = client.send(Server.references.withdrawal(id))
    client.send(Server.references.withdraw(Seen.of(withdrawal)))
    return withdrawal.shifts
  }

  option = client.send(Server.references.options(sailor_id)).options[Int(level)]
  writing =
    Server.references.write(@passage_id, sailor_id, up_to_date(), Words { remarks: "Sound" }, level)
  if writer == sailor or not option.is_allowed {
    expect client.send(writing) fails e and e.kind is :forbidden
    return none
  }

  @written[(writer, sailor)] = client.send(writing)
  option.shifts
}

fn Story.levels(self) -> Map<Text, Level?> {
  Map.of(@manager.client.send(Server.crew.list()), row => (row.id, row.level))
}

test "whatever people do, the levels move just as the preview said" (steps: [Step; 30])
    with scenarios {
  set_time_limit(5m)
  play(() => {
    crew = [hand("Ann", :ocean_skipper), hand("Bo", :coastal_skipper), hand("Cy"), hand("Di")]
    var story = Story { passage_id: sail(crew), crew, manager: the_manager() }
    for step in steps {
      var expected = story.levels()
      for shift in story.take_step(step) else [] {
        expect expected.get(shift.sailor_id) == some(shift.from)
        expected[shift.sailor_id] = shift.to
      }

      expect story.levels() == expected
    }
  })
}
