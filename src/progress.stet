// How far a sailor has got toward each level.
import ../share/level { Level, reaches }
import ./roll { Roll, Sailor }

// `backers` are the different qualified people who support the sailor for this level.
pub data Rung { key level: Level, is_held: Bool, backers: List<Sailor> }

pub fn ladder(roll: Roll, sailor_id: Str) -> List<Rung> {
  Level.all.map(level => Rung {
    level,
    is_held: reaches(roll.level(sailor_id), level),
    backers: backers(roll, sailor_id, level),
  })
}

fn backers(roll: Roll, sailor_id: Str, level: Level) -> List<Sailor> {
  var found = List<Sailor>()
  for vouch in roll.evidence.vouches {
    if vouch.sailor_id != sailor_id or not reaches(vouch.level, level) { continue }
    writer = roll.sailor(vouch.writer_id)
    if reaches(writer.level, level) and not found.has(writer) { found.push(writer) }
  }

  found
}
