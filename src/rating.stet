// Works out every sailor's level from the appointments and the references.
//
// Levels are never saved. Each time they're built up from nothing, starting at the appointments,
// and a reference only counts once its writer has been awarded the level. That's why a circle gains
// nothing, and why it can't hold itself up after the references that it began from are withdrawn.
import ../share/level { Level, reaches }
import ./rating_proofs

// What matters about a reference here.
pub data Vouch { id: Text, writer_id: Text, sailor_id: Text, level: Level }

// `appointments` is by sailor. Where more than two vouches would do, the earlier ones are cited.
pub data Evidence { appointments: Map<Text, Level> = Map(), vouches: List<Vouch> = [] }

pub type Basis = appointed | vouched(first: Vouch, second: Vouch)

// `height` is the length of the longest chain of references from this award to an appointment.
pub data Award { level: Level, basis: Basis, height: Size }

// Each rated sailor's award, by their id.
pub type Awards = Map<Text, Award>

pub fn level_of(awards: Awards, sailor_id: Str) -> Level? {
  claim every level: Level { reaches(result, level) == holds(awards, sailor_id, level) }

  awards.get(sailor_id)?.level
}

pub fn rate(evidence: Evidence) -> Awards {
  claim is_rating_of(evidence, result)

  // The highest level goes first, so whoever already has an award is qualified for the next one
  // down.
  var awards = Awards()
  award_level(evidence, :ocean_skipper, edit awards)
  award_level(evidence, :coastal_skipper, edit awards)
  award_level(evidence, :watch_leader, edit awards)
  award_level(evidence, :deckhand, edit awards)
  awards
}

fn award_level(evidence: Evidence, level: Level, edit awards: Awards) {
  proved require is_traceable(evidence, awards) and all_reach(awards, level)
  claim is_traceable(evidence, awards) and only_adds(old awards, awards, level)
  claim is_complete(evidence, awards, level)
  claim every higher: Level {
    if higher.rank > level.rank and is_complete(evidence, old awards, higher) {
      is_complete(evidence, awards, higher)
    }
  }

  award_appointed(evidence, level, edit awards)
  while award_vouched(evidence, level, edit awards) {
    invariant is_traceable(evidence, awards) and only_adds(old awards, awards, level)
    invariant has_appointed(evidence, awards, level)
  }
}

fn award_appointed(evidence: Evidence, level: Level, edit awards: Awards) {
  proved require is_traceable(evidence, awards) and all_reach(awards, level)
  claim is_traceable(evidence, awards) and only_adds(old awards, awards, level)
  claim has_appointed(evidence, awards, level)

  for id, appointed in evidence.appointments {
    if appointed == level and not awards.has(id) {
      awards[id] = Award { level, basis: :appointed, height: 0 }
    }
  }
}

// Goes through the vouches once, and returns whether that gave anyone the level.
fn award_vouched(evidence: Evidence, level: Level, edit awards: Awards) -> Bool {
  proved require is_traceable(evidence, awards) and all_reach(awards, level)
  claim is_traceable(evidence, awards) and only_adds(old awards, awards, level)
  claim if not result { has_vouched_for(evidence, awards, level) }

  var first_for = Map<Text, Vouch>(), has_awarded = false
  for at, vouch in evidence.vouches {
    invariant is_traceable(evidence, awards) and only_adds(old awards, awards, level)
    invariant every id, first in first_for {
      evidence.vouches.has(first) and first.sailor_id == id and supports(awards, first, level)
    }

    // Until someone is awarded, each unrated sailor's support so far has come from one writer.
    invariant has_awarded or every earlier in evidence.vouches[..at] {
      if supports(awards, earlier, level) and not awards.has(earlier.sailor_id) {
        first_for.get(earlier.sailor_id)?.writer_id == earlier.writer_id
      }
    }

    if vouch.level.rank < level.rank or awards.has(vouch.sailor_id) { continue }
    if not awards.has(vouch.writer_id) { continue }

    if first_for.get(vouch.sailor_id) is some(first) {
      if first.writer_id == vouch.writer_id { continue }
      height = 1 + max(height_of(awards, first.writer_id), height_of(awards, vouch.writer_id))
      awards[vouch.sailor_id] = Award { level, basis: :vouched(first, vouch), height }
      has_awarded = true
    } else {
      first_for[vouch.sailor_id] = vouch
    }
  }

  has_awarded
}

fn height_of(awards: Awards, sailor_id: Str) -> Size {
  awards.get(sailor_id)?.height else panic("only a rated sailor's vouch is cited")
}

// ## What the awards have to be

pub spec fn is_rating_of(evidence: Evidence, awards: Awards) -> Bool {
  is_traceable(evidence, awards) and every level: Level { is_complete(evidence, awards, level) }
}

pub spec fn holds(awards: Awards, sailor_id: Text, level: Level) -> Bool {
  awards.get(sailor_id) is some(award) and award.level.rank >= level.rank
}

// Whether this is a reference for `level` or higher, by someone who holds that level.
pub spec fn supports(awards: Awards, vouch: Vouch, level: Level) -> Bool {
  vouch.level.rank >= level.rank and holds(awards, vouch.writer_id, level)
}

// Each award is an appointment, or cites references by two different qualified people. Those people
// have smaller heights, so following the citations always ends at appointments.
spec fn is_traceable(evidence: Evidence, awards: Awards) -> Bool {
  every id, award in awards {
    match award.basis {
      :appointed => evidence.appointments.get(id) == award.level
      :vouched(first, second) => first.writer_id != second.writer_id
        and is_fair_citation(evidence, awards, id, award, first)
        and is_fair_citation(evidence, awards, id, award, second)
    }
  }
}

spec fn is_fair_citation(
  evidence: Evidence,
  awards: Awards,
  id: Text,
  award: Award,
  vouch: Vouch,
) -> Bool {
  evidence.vouches.has(vouch)
    and vouch.sailor_id == id
    and supports(awards, vouch, award.level)
    and awards.get(vouch.writer_id) is some(writers)
    and writers.height < award.height
}

// Nobody is denied `level` who was appointed to it, or whom two qualified people support for it.
spec fn is_complete(evidence: Evidence, awards: Awards, level: Level) -> Bool {
  has_appointed(evidence, awards, level) and has_vouched_for(evidence, awards, level)
}

spec fn has_appointed(evidence: Evidence, awards: Awards, level: Level) -> Bool {
  every id, appointed in evidence.appointments {
    if appointed == level { holds(awards, id, level) }
  }
}

spec fn has_vouched_for(evidence: Evidence, awards: Awards, level: Level) -> Bool {
  every first in evidence.vouches {
    every second in evidence.vouches {
      if first.sailor_id == second.sailor_id
          and first.writer_id != second.writer_id
          and supports(awards, first, level)
          and supports(awards, second, level) {
        holds(awards, first.sailor_id, level)
      }
    }
  }
}

spec fn all_reach(awards: Awards, level: Level) -> Bool {
  every _, award in awards { award.level.rank >= level.rank }
}

spec fn only_adds(before: Awards, after: Awards, level: Level) -> Bool {
  (every id, award in before { after.get(id) == award })
    and (every id, award in after { before.has(id) or award.level == level })
}
