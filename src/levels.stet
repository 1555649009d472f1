// The levels that the saved rows give, and how a change moves them.
import ../share/level { Level }
import ./rating { Awards, Evidence, Vouch }
import ./rows { LevelChange }
import ./state { State }

pub fn evidence(db: State) -> Evidence {
  // The rating is given every appointment and reference as it's saved, and nothing else.
  claim every id: Text {
    result.appointments.get(id) == db.appointments.row(id)?.level
  }

  claim result.vouches.size == db.references.entries().size
  claim every at, vouch in result.vouches {
    (id, saved) = db.references.entries()[at]
    vouch.id == id
      and vouch.writer_id == saved.writer_id
      and vouch.sailor_id == saved.sailor_id
      and vouch.level == saved.level
  }

  claim is_saved_in(db, result)

  var appointments = Map<Text, Level>()
  for id, appointment in db.appointments.all().to_map() { appointments[id] = appointment.level }
  vouches = db.references.all().to_list().map(((id, saved)) => Vouch {
    id,
    writer_id: saved.writer_id,
    sailor_id: saved.sailor_id,
    level: saved.level,
  })

  Evidence { appointments, vouches }
}

// Whether each piece of this evidence is a saved row.
pub spec fn is_saved_in(db: State, given: Evidence) -> Bool {
  (every id, level in given.appointments { db.appointments.row(id)?.level == level })
    and every vouch in given.vouches {
      db.references.row(vouch.id) is some(saved)
        and (saved.writer_id, saved.sailor_id, saved.level)
          == (vouch.writer_id, vouch.sailor_id, vouch.level)
    }
}

pub fn awards(db: State) -> Awards {
  claim rating.is_rating_of(evidence(db), result)

  rating.rate(evidence(db))
}

// Both the rule that nobody vouches above their own level and the refusal ask this, so only these
// claims would notice a slip in it.
pub fn level_of(db: State, sailor_id: Str) -> Level? {
  claim result == awards(db).get(sailor_id)?.level

  rating.level_of(awards(db), sailor_id)
}

// Everyone whose level differs between the two.
pub fn changes(before: Awards, after: Awards) -> List<LevelChange> {
  claim are_changes(before, after, result)

  ids = before.keys() + after.keys().filter(id => not before.has(id))
  prove ids.all_distinct(id => id)
  ids
    .map(id => LevelChange {
      sailor_id: id,
      from: rating.level_of(before, id),
      to: rating.level_of(after, id),
    })
    .filter(change => change.from != change.to)
}

// Each change is true and is listed once, and none is left out.
pub spec fn are_changes(before: Awards, after: Awards, listed: [LevelChange]) -> Bool {
  (every change in listed {
    change.from == before.get(change.sailor_id)?.level
      and change.to == after.get(change.sailor_id)?.level
      and change.from != change.to
  })
    and listed.all_distinct(change => change.sailor_id)
    and every id: Text {
      before.get(id)?.level == after.get(id)?.level
        or any change in listed { change.sailor_id == id }
    }
}
