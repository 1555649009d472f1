// What must never come of the levels, said without regard to how they're worked out. Each is proved
// of any awards that `rating.rate` can return. None of this runs.
import ../share/level { Level }
import ./rating { Awards, Evidence, holds, is_rating_of, supports }

// Take any group with no appointment to a level. However they vouch for one another, none of them
// holds it unless two qualified people from outside the group support one of them.
pub proof fn a_circle_gains_nothing(
  evidence: Evidence,
  awards: Awards,
  circle: Set<Text>,
  level: Level,
  id: Text,
) {
  require is_rating_of(evidence, awards)
  require circle.has(id) and is_on_its_own(evidence, awards, circle, level)
  claim not holds(awards, id, level)
  decreases awards.get(id)?.height else 0

  if awards.get(id)?.basis is some(:vouched(first, second)) {
    backer = if circle.has(first.writer_id) { first.writer_id } else { second.writer_id }
    if circle.has(backer) {
      a_circle_gains_nothing(evidence, awards, circle, level, backer)
    }
  }
}

spec fn is_on_its_own(evidence: Evidence, awards: Awards, circle: Set<Text>, level: Level) -> Bool {
  (every id, appointed in evidence.appointments {
    not circle.has(id) or appointed.rank < level.rank
  })
    and every first in evidence.vouches {
      every second in evidence.vouches {
        if circle.has(first.sailor_id)
            and first.sailor_id == second.sailor_id
            and supports(awards, first, level)
            and not circle.has(first.writer_id)
            and supports(awards, second, level)
            and not circle.has(second.writer_id) {
          first.writer_id == second.writer_id
        }
      }
    }
}

// Your level would be at least as high without the references that you've written.
pub proof fn nobody_raises_themselves(
  all: Evidence,
  awards: Awards,
  others: Evidence,
  awards_by_others: Awards,
  id: Text,
  level: Level,
) {
  require is_rating_of(all, awards) and is_rating_of(others, awards_by_others)
  require keeps_appointments(all, others)
  require every vouch in all.vouches { vouch.writer_id == id or others.vouches.has(vouch) }
  claim if holds(awards, id, level) { holds(awards_by_others, id, level) }

  if awards.has(id) { carries_over(all, awards, others, awards_by_others, id) }
}

// A new reference or appointment never lowers anyone, and taking one away never raises anyone. It
// follows that the order of the references makes no difference to any level.
pub proof fn more_support_never_lowers(
  less: Evidence,
  awards: Awards,
  more: Evidence,
  new_awards: Awards,
  id: Text,
  level: Level,
) {
  require is_rating_of(less, awards) and is_rating_of(more, new_awards)
  require keeps_appointments(less, more)
  require every vouch in less.vouches { more.vouches.has(vouch) }
  claim if holds(awards, id, level) { holds(new_awards, id, level) }

  if awards.has(id) { carries_over(less, awards, more, new_awards, id) }
}

// The rules leave no choice, so any awards that meet them give everyone the same level.
pub proof fn levels_are_determined(evidence: Evidence, one: Awards, other: Awards, id: Text) {
  require is_rating_of(evidence, one) and is_rating_of(evidence, other)
  claim one.get(id)?.level == other.get(id)?.level

  if one.has(id) { carries_over(evidence, one, evidence, other, id) }
  if other.has(id) { carries_over(evidence, other, evidence, one, id) }
}

spec fn keeps_appointments(from: Evidence, to: Evidence) -> Bool {
  every id, appointed in from.appointments { to.appointments.get(id) == appointed }
}

// An award depends only on the appointments, and on vouches by people with smaller heights.
proof fn carries_over(from: Evidence, awards: Awards, to: Evidence, new_awards: Awards, id: Text) {
  require is_rating_of(from, awards)
    and is_rating_of(to, new_awards)
    and keeps_appointments(from, to)
  require awards.get(id) is some(own) and every vouch in from.vouches {
    if awards.get(vouch.writer_id) is some(writers) and writers.height < own.height {
      to.vouches.has(vouch)
    }
  }

  claim awards.get(id) is some(award) and holds(new_awards, id, award.level)
  decreases awards.get(id)?.height else 0

  if awards.get(id)?.basis is some(:vouched(first, second)) {
    carries_over(from, awards, to, new_awards, first.writer_id)
    carries_over(from, awards, to, new_awards, second.writer_id)
  }
}
