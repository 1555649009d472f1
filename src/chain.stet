// The references that lead from a sailor's level back to the manager's appointments.
import ../share/level { Level, reaches }
import ./access { Viewer }
import ./levels
import ./rating { Award, Awards, Vouch }
import ./roll { Roll, Sailor }
import ./rows { Voyage }
import ./state { State }

pub data Citation { writer: Sailor, level: Level, passage_id: Text, voyage: Voyage }

pub data Anchor { manager: Sailor, reason: Text, made_at: Moment }

pub type Support = appointed(Anchor) | vouched(List<Citation>)

// Why one sailor holds their level. `height` is 0 for an appointment, and otherwise is one more
// than the higher of the two writers'.
pub data Step { sailor: Sailor, height: Int, support: Support }

// The sailor's own step comes first, and everyone's comes before those of the people that it cites.
// It's empty if the sailor is unrated.
pub fn of(db: State, viewer: Viewer, roll: Roll, sailor_id: Str) -> List<Step> {
  proved require levels.is_saved_in(db, roll.evidence)
  claim if succeeds { is_chain(db, roll.awards, sailor_id, result) }

  below = reached(roll, sailor_id)
  var steps = List<Step>()
  for id, award in below { steps.push(step_for(db, viewer, roll, id, award)) }
  prove has_step_for_each(db, roll.awards, below, steps)
  steps.sort_by(step => -step.height)
  prove has_step_for_each(db, roll.awards, below, steps)
  prove every step in steps { rests_on_lower(step, steps) } by { cites_lower(below, steps, step) }

  // Everyone else in the chain is lower, so the sailor comes first.
  prove if roll.awards.has(sailor_id) {
    steps.first()?.sailor.id == sailor_id
  } else {
    steps.is_empty()
  }

  steps
}

fn step_for(db: State, viewer: Viewer, roll: Roll, id: Str, award: Award) -> Step {
  proved require levels.is_saved_in(db, roll.evidence) and roll.awards.get(id) == award
  claim if succeeds {
    result.sailor.id == id
      and is_true_step(db, roll.awards, result)
      and mirrors(roll.awards, result)
  }

  Step {
    sailor: roll.sailor(id),
    height: award.height,
    support: support(db, viewer, roll, id, award),
  }
}

// The sailor's award, and every award that it rests on.
fn reached(roll: Roll, sailor_id: Str) -> Awards {
  claim is_part_below(roll.awards, sailor_id, result)
  claim result.has(sailor_id) == roll.awards.has(sailor_id)
  claim every _, award in result {
    if award.basis is :vouched(first, second) {
      result.has(first.writer_id) and result.has(second.writer_id)
    }
  }

  var found = Awards(), to_visit: List<Text> = [sailor_id]
  while to_visit.pop() is some(id) {
    invariant is_part_below(roll.awards, sailor_id, found)
    invariant every waiting in to_visit {
      waiting == sailor_id or is_below(roll.awards, waiting, sailor_id)
    }

    invariant found.has(sailor_id) or to_visit.has(sailor_id) or not roll.awards.has(sailor_id)
    invariant every _, award in found {
      if award.basis is :vouched(first, second) {
        (found.has(first.writer_id) or to_visit.has(first.writer_id))
          and (found.has(second.writer_id) or to_visit.has(second.writer_id))
      }
    }

    if found.has(id) { continue }
    award = roll.awards.get(id) else continue
    found[id] = award
    if award.basis is :vouched(first, second) { to_visit += [second.writer_id, first.writer_id] }
  }

  found
}

fn support(db: State, viewer: Viewer, roll: Roll, id: Str, award: Award) -> Support {
  proved require levels.is_saved_in(db, roll.evidence) and roll.awards.get(id) == award

  match award.basis {
    :vouched(first, second) =>
      :vouched([citation(db, viewer, roll, first), citation(db, viewer, roll, second)])
    :appointed => {
      saved = access.appointment(db, viewer, id) else panic("the award came from this appointment")
      :appointed(Anchor {
        manager: roll.sailor(saved.manager_id),
        reason: saved.reason,
        made_at: saved.made_at,
      })
    }
  }
}

fn citation(db: State, viewer: Viewer, roll: Roll, vouch: Vouch) -> Citation {
  proved require levels.is_saved_in(db, roll.evidence) and roll.evidence.vouches.has(vouch)
  claim if succeeds {
    result.writer.id == vouch.writer_id
      and result.level == vouch.level
      and is_standing(db, vouch.sailor_id, result)
  }

  passage_id = access.reference(db, viewer, vouch.id).passage_id
  voyage = access.passage(db, viewer, passage_id).voyage
  Citation { writer: roll.sailor(vouch.writer_id), level: vouch.level, passage_id, voyage }
}

// ## What a chain has to be

// Each step rests on an appointment or on two lower steps, and none is below 0. So every branch
// ends at an appointment.
pub spec fn is_chain(db: State, awards: Awards, sailor_id: Text, steps: [Step]) -> Bool {
  (if awards.has(sailor_id) { steps.first()?.sailor.id == sailor_id } else { steps.is_empty() })
    and steps.all_distinct(step => step.sailor.id)
    and (every step in steps { is_true_step(db, awards, step) })
    and every step in steps { rests_on_lower(step, steps) }
}

spec fn rests_on_lower(step: Step, steps: [Step]) -> Bool {
  if step.support is :vouched(citations) {
    every cited in citations {
      any lower in steps {
        lower.sailor.id == cited.writer.id and 0 <= lower.height < step.height
      }
    }
  }
}

spec fn is_true_step(db: State, awards: Awards, step: Step) -> Bool {
  awards.get(step.sailor.id) is some(award)
    and step.sailor.level == award.level
    and match step.support {
      :appointed(anchor) => db.appointments.row(step.sailor.id) is some(saved)
        and saved.level == award.level
        and saved.manager_id == anchor.manager.id
      :vouched(citations) => citations.size == 2
        and citations[0].writer.id != citations[1].writer.id
        and every cited in citations {
          is_standing(db, step.sailor.id, cited)
            and reaches(cited.level, award.level)
            and rating.holds(awards, cited.writer.id, award.level)
        }
    }
}

spec fn is_standing(db: State, sailor_id: Text, cited: Citation) -> Bool {
  any _, saved in db.references.contents() {
    saved.writer_id == cited.writer.id
      and saved.sailor_id == sailor_id
      and saved.level == cited.level
      and saved.passage_id == cited.passage_id
  }
}

// ## Parts of the proof

spec fn has_step_for_each(db: State, awards: Awards, part: Awards, steps: [Step]) -> Bool {
  (every step in steps { is_true_step(db, awards, step) and mirrors(part, step) })
    and steps.all_distinct(step => step.sailor.id)
    and every id, _ in part {
      any step in steps { step.sailor.id == id }
    }
}

spec fn is_part_below(awards: Awards, sailor_id: Text, part: Awards) -> Bool {
  every id, award in part {
    awards.get(id) == award and (id == sailor_id or is_below(awards, id, sailor_id))
  }
}

spec fn is_below(awards: Awards, id: Text, top_id: Text) -> Bool {
  awards.get(id) is some(own) and awards.get(top_id) is some(top) and own.height < top.height
}

// Whether the step has its award's height, and cites the same people, who are lower.
spec fn mirrors(awards: Awards, step: Step) -> Bool {
  awards.get(step.sailor.id) is some(award)
    and step.height == award.height
    and if step.support is :vouched(citations) {
      award.basis is :vouched(first, second) and every cited in citations {
        (cited.writer.id == first.writer_id or cited.writer.id == second.writer_id)
          and is_below(awards, cited.writer.id, step.sailor.id)
      }
    }
}

proof fn cites_lower(part: Awards, steps: [Step], step: Step) {
  require mirrors(part, step)
  require every other in steps { part.get(other.sailor.id)?.height == other.height }
  require every id, _ in part {
    any other in steps { other.sailor.id == id }
  }

  claim rests_on_lower(step, steps)
}
