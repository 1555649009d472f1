// The levels that managers give directly, which every other level rests on.
import calls { Seen }
import fields
import server/backend { Staff, Tx, User }
import ../share/level { Level }
import ./access
import ./levels
import ./logbook
import ./readiness { Endangered }
import ./revisions
import ./roll { Roll, Sailor, Shift }
import ./rows { Appointment, Reason }
import ./state { State }

// `dependents` is how many other sailors' levels would fall if it were ended.
pub data AppointmentRow {
  sailor: Sailor,
  level: Level,
  reason: Text,
  manager: Text,
  made_at: Moment,
  dependents: Int,
  may_change: Bool,
}

pub AppointmentRow is fields.Fields

export query list(user: User, db: State) -> List<AppointmentRow> {
  viewer = access.viewer(db, user)
  roll = Roll(db, viewer)
  access.appointments(db, viewer).map((id, appointment) => AppointmentRow {
    sailor: roll.sailor(id),
    level: appointment.level,
    reason: appointment.reason,
    manager: roll.name(appointment.manager_id),
    made_at: appointment.made_at,
    dependents: shifts_if(roll, id, none).count(shift => shift.sailor_id != id),
    may_change: access.may_appoint(viewer, id),
  })
}

// One thing that a manager could do, and what would come of it. A level of none is no appointment.
pub data Choice { level: Level?, shifts: List<Shift>, endangered: List<Endangered> = [] }

// All that a manager's decision about one sailor depends on.
pub data Decision {
  sailor_id: Text,
  current: Level?,
  reason: Text,
  revision: Int,
  choices: List<Choice>,
}

export query decision(staff: Staff, db: State, sailor_id: Text) -> Decision {
  decision_about(db, access.manager(staff), sailor_id)
}

// Makes, changes or ends an appointment.
export mutation set(
  staff: Staff,
  edit db: State,
  edit tx: Tx,
  seen: Seen<Decision>,
  level: Level?,
  reason: Reason = "",
) {
  (viewer, sailor_id) = (access.manager(staff), seen.value.sailor_id)
  person = access.sailor_to_appoint(db, staff, tx, sailor_id)
  if level is not none and person.status is :left {
    fail calls.invalid("{person.profile.name} has left, so this appointment can only be ended.")
  }

  revisions.decide(edit db, :appointment(sailor_id), Seen.of(seen.value.revision))
  check_preview(db, viewer, seen)
  before = levels.awards(db)
  if level is some(given) {
    appointment = Appointment { level: given, reason, manager_id: tx.user_id, made_at: tx.now }
    db.appointments.put(sailor_id, appointment)
    logbook.record(edit db, edit tx, sailor_id, :appointed(given), before)
  } else if db.appointments.has(sailor_id) {
    db.appointments.remove(sailor_id)
    logbook.record(edit db, edit tx, sailor_id, :ended_appointment, before)
  }
}

// A preview also goes out of date by other people's changes, which raise no revision of this
// appointment's. The revision is left out of the comparison, since `decide` has checked it, and
// has just raised it.
fn check_preview(db: State, viewer: access.Viewer, seen: Seen<Decision>) {
  current = decision_about(db, viewer, seen.value.sailor_id)
  seen.check_unchanged(Decision { ..current, revision: seen.value.revision })
}

fn decision_about(db: State, viewer: access.Viewer, sailor_id: Str) -> Decision {
  _ = access.sailor(db, viewer, sailor_id)
  (roll, current) = (Roll(db, viewer), access.appointment(db, viewer, sailor_id))
  var options: List<Level?> = [none]
  for level in Level.all { options.push(level) }
  Decision {
    sailor_id,
    current: current?.level,
    reason: current?.reason else "",
    revision: revisions.of(db, :appointment(sailor_id)),
    choices: options.map(level => {
      shifts = shifts_if(roll, sailor_id, level)
      Choice { level, endangered: readiness.endangered_by(db, shifts), shifts }
    }),
  }
}

fn shifts_if(roll: Roll, sailor_id: Str, level: Level?) -> List<Shift> {
  roll.what_if(evidence => {
    if level is some(given) {
      evidence.appointments[sailor_id] = given
    } else {
      _ = evidence.appointments.swap_remove(sailor_id)
    }
  })
}
