// The levels that the saved rows give, and how a change moves them.
import ./rating { Awards, Evidence, level_of }
import ./rows { LevelChange }
import ./state { State }

pub fn evidence(db: State) -> Evidence {
  var found = Evidence {}
  for row in db.appointments.all() { found.appointments[row.key()] = row.value().level }
  found
}

pub fn awards(db: State) -> Awards { rating.rate(evidence(db)) }

// Everyone whose level differs between the two.
pub fn changes(before: Awards, after: Awards) -> List<LevelChange> {
  ids = before.keys() + after.keys().filter(id => not before.has(id))
  ids
    .map(id => LevelChange { sailor_id: id, from: level_of(before, id), to: level_of(after, id) })
    .filter(change => change.from != change.to)
}
