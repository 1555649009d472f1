// The levels that the saved rows give, and how a change moves them.
import ../share/level { Level }
import ./rating { Awards, Evidence, Vouch }
import ./rows { LevelChange }
import ./state { State }

pub fn evidence(db: State) -> Evidence {
  // The rating is given every appointment and reference as it's saved, and nothing else.
  claim every id: Text {
    result.appointments.get(id) == db.appointments.row(id)?.level
  }

  claim result.vouches.size == db.references.entries().size
  claim every at, vouch in result.vouches {
    (id, saved) = db.references.entries()[at]
    vouch.id == id
      and vouch.writer_id == saved.writer_id
      and vouch.sailor_id == saved.sailor_id
      and vouch.level == saved.level
  }

  var appointments = Map<Text, Level>()
  for id, appointment in db.appointments.all().to_map() { appointments[id] = appointment.level }
  vouches = db.references.all().to_list().map(((id, saved)) => Vouch {
    id,
    writer_id: saved.writer_id,
    sailor_id: saved.sailor_id,
    level: saved.level,
  })

  Evidence { appointments, vouches }
}

pub fn awards(db: State) -> Awards { rating.rate(evidence(db)) }

pub fn level_of(db: State, sailor_id: Str) -> Level? { rating.level_of(awards(db), sailor_id) }

// Everyone whose level differs between the two.
pub fn changes(before: Awards, after: Awards) -> List<LevelChange> {
  ids = before.keys() + after.keys().filter(id => not before.has(id))
  ids
    .map(id => LevelChange {
      sailor_id: id,
      from: rating.level_of(before, id),
      to: rating.level_of(after, id),
    })
    .filter(change => change.from != change.to)
}
