// The references that lead from a sailor's level back to the manager's appointments.
import ../share/level { Level }
import ./access { Viewer }
import ./rating { Award, Awards, Vouch }
import ./roll { Roll, Sailor }
import ./rows { Voyage }
import ./state { State }

pub data Citation { writer: Sailor, level: Level, passage_id: Text, voyage: Voyage }

pub data Anchor { manager: Sailor, reason: Text, made_at: Moment }

pub type Support = appointed(Anchor) | vouched(List<Citation>)

// Why one sailor holds their level. `height` is 0 for an appointment, and otherwise is one more
// than the higher of the two writers'.
pub data Link { sailor: Sailor, height: Int, support: Support }

// The sailor's own link comes first, and everyone's comes before those of the people that it cites.
// It's empty if the sailor is unrated.
pub fn of(db: State, viewer: Viewer, roll: Roll, sailor_id: Str) -> List<Link> {
  reached(roll.awards, sailor_id)
    .map((id, award) => Link {
      sailor: roll.sailor(id),
      height: award.links,
      support: support(db, viewer, roll, id, award),
    })
    .sorted_by(link => -link.height)
}

// The sailor's award, and every award that it rests on.
fn reached(awards: Awards, sailor_id: Str) -> Awards {
  var found = Awards(), to_visit: List<Text> = [sailor_id]
  while to_visit.pop() is some(id) {
    if found.has(id) { continue }
    award = awards.get(id) else continue
    found[id] = award
    if award.basis is :vouched(first, second) { to_visit += [second.writer_id, first.writer_id] }
  }

  found
}

fn support(db: State, viewer: Viewer, roll: Roll, id: Str, award: Award) -> Support {
  match award.basis {
    :vouched(first, second) => :vouched([first, second].map(it => citation(db, viewer, roll, it)))
    :appointed => {
      saved = access.appointment(db, viewer, id) else panic("the award came from this appointment")
      :appointed(Anchor {
        manager: roll.sailor(saved.manager_id),
        reason: saved.reason,
        made_at: saved.made_at,
      })
    }
  }
}

fn citation(db: State, viewer: Viewer, roll: Roll, vouch: Vouch) -> Citation {
  passage_id = access.reference(db, viewer, vouch.id).passage_id
  voyage = access.passage(db, viewer, passage_id).voyage
  Citation { writer: roll.sailor(vouch.writer_id), level: vouch.level, passage_id, voyage }
}
