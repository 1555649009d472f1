// How far a sailor has got toward each level.
import ../share/level { Level, reaches }
import ./rating { holds, supports }
import ./roll { Roll, Sailor }

// `backers` are the different qualified people who support the sailor for this level.
pub data Rung { key level: Level, is_held: Bool, backers: List<Sailor> }

pub fn ladder(roll: Roll, sailor_id: Str) -> List<Rung> {
  claim result.map(rung => rung.level) == Level.all
  claim every rung in result { rung.is_held == holds(roll.awards, sailor_id, rung.level) }

  Level.all.map(level => Rung {
    level,
    is_held: reaches(roll.level(sailor_id), level),
    backers: backers(roll, sailor_id, level),
  })
}

fn backers(roll: Roll, sailor_id: Str, level: Level) -> List<Sailor> {
  claim every backer in result {
    any vouch in roll.evidence.vouches {
      vouch.writer_id == backer.id
        and vouch.sailor_id == sailor_id
        and supports(roll.awards, vouch, level)
    }
  }

  claim every vouch in roll.evidence.vouches {
    if vouch.sailor_id == sailor_id and supports(roll.awards, vouch, level) {
      any backer in result { backer.id == vouch.writer_id }
    }
  }

  claim result.all_distinct(backer => backer.id)

  var found = List<Sailor>()
  for vouch in roll.evidence.vouches {
    invariant found.all_distinct(backer => backer.id)
    invariant every backer in found { backer == roll.sailor(backer.id) }

    if vouch.sailor_id != sailor_id or not reaches(vouch.level, level) { continue }
    writer = roll.sailor(vouch.writer_id)
    if reaches(writer.level, level) and not found.has(writer) { found.push(writer) }
  }

  found
}
