// The levels that the saved rows give, and how a change moves them.
import ../share/level { Level }
import ./rating { Awards, Evidence, Vouch }
import ./rows { LevelChange, Reference }
import ./state { State }

pub fn evidence(db: State) -> Evidence {
  var found = Evidence {}
  for row in db.appointments.all() { found.appointments[row.key()] = row.value().level }
  for row in db.references.all() {
    Reference { writer_id, sailor_id, level, .. } = row.value()
    found.vouches.push(Vouch { id: row.key(), writer_id, sailor_id, level })
  }

  found
}

pub fn awards(db: State) -> Awards { rating.rate(evidence(db)) }

pub fn level_of(db: State, sailor_id: Str) -> Level? { rating.level_of(awards(db), sailor_id) }

// Everyone whose level differs between the two.
pub fn changes(before: Awards, after: Awards) -> List<LevelChange> {
  ids = before.keys() + after.keys().filter(id => not before.has(id))
  ids
    .map(id => LevelChange {
      sailor_id: id,
      from: rating.level_of(before, id),
      to: rating.level_of(after, id),
    })
    .filter(change => change.from != change.to)
}
