// The tests behind `State.rules` and `State.invariants`, in the order that src/state.stet lists
// them. Each compares the State before a change with the State after it.
import server/members { NewRole }
import ../share/cape_town
import ../share/level { Level, reaches }
import ./berths
import ./levels
import ./names
import ./roles { Role }
import ./rows { Deed, Entry, Reference }
import ./state { State }

// Whoever is making the change.
pub data Actor { id: Text, is_manager: Bool }

// ## People

pub fn only_own_profile(before: State, after: State, actor: Actor) -> Bool {
  actor.is_manager or after.people.all_changes(before.people, (id, _, _) => id == actor.id)
}

// The records name people by id, so renaming someone would hand their level to another person.
pub fn only_owner_edits_profile(before: State, after: State, actor: Actor) -> Bool {
  after.people.all_changes(before.people, (id, old_row, new_row) => {
    id == actor.id or old_row is none or new_row is none or old_row?.profile == new_row?.profile
  })
}

pub fn only_manager_lets_in(before: State, after: State, actor: Actor) -> Bool {
  actor.is_manager or after.people.all_changes(before.people, (_, old_row, new_row) => {
    new_row?.status == (old_row?.status else :waiting)
  })
}

// Their account may still have the role that they left with, so the change has to set it.
pub fn let_in_as_sailor(before: State, after: State, given: [NewRole]) -> Bool {
  after.people.all_changes(before.people, (id, old_row, new_row) => {
    was = old_row else return true
    was.status is :active
      or new_row?.status != :active
      or given.last_where(it => it.id == id)?.role == Role.sailor.rank()
  })
}

pub fn only_crew_is_made_manager(after: State, given: [NewRole]) -> Bool {
  given.all(it => it.role < Role.manager.rank() or after.people.get(it.id)?.status == :active)
}

// Earlier releases could save two people under one name, so this tests only the names that a change
// brings into the firm. As an invariant, it would stop the server from starting on those rows.
pub fn only_free_names(before: State, after: State) -> Bool {
  after.people.all_changes(before.people, (id, old_row, new_row) => {
    person = new_row else return true
    is_kept =
      old_row is some(was) and was.status.is_listed and was.profile.name == person.profile.name
    is_kept
      or not person.status.is_listed
      or (names.is_plain(person.profile.name) and not has_namesake(after, id, person.profile.name))
  })
}

fn has_namesake(db: State, id: Str, name: Str) -> Bool {
  claim result != names.is_free(db, id, name)

  db.people.all().to_map().any((other_id, other) => {
    other_id != id and other.status.is_listed and names.key(other.profile.name) == names.key(name)
  })
}

pub fn only_crew_acts(before: State, after: State, actor: Actor) -> Bool {
  actor.is_manager
    or before.people.get(actor.id)?.status == :active
    or (after.appointments.all_changes(before.appointments, (_, _, _) => false)
      and after.passages.all_changes(before.passages, (_, _, _) => false)
      and after.berths.all_changes(before.berths, (_, _, _) => false)
      and after.references.all_changes(before.references, (_, _, _) => false)
      and after.advice.all_changes(before.advice, (_, _, _) => false)
      and after.logbook.all_changes(before.logbook, (_, _, _) => false)
      and after.deliveries.all_changes(before.deliveries, (_, _, _) => false))
}

pub fn only_crew_is_named(before: State, after: State) -> Bool {
  after.appointments.all_changes(before.appointments, (sailor_id, _, new_row) => {
    new_row is none or after.people.get(sailor_id)?.status == :active
  })
    and after.berths.all_changes(before.berths, (key, old_row, new_row) => {
      old_row is not none or new_row is none or after.people.get(key.1)?.status == :active
    })
}

// Only the logbook can show someone who isn't on the roll. Any other screen would fail.
pub fn only_a_name_is_left(before: State, after: State) -> Bool {
  after.people.all_changes(before.people, (id, old_row, new_row) => {
    old_row?.status.is_listed != true
      or new_row?.status.is_listed == true
      or (after.deleted_invitees.has(id)
        and not after.appointments.has(id)
        and has_no_berth(after, id))
  })
}

fn has_no_berth(db: State, sailor_id: Str) -> Bool {
  claim result == every passage_id: Text { db.berths.row((passage_id, sailor_id)) is none }

  berths.naming(db, sailor_id).first() is none
}

pub fn deleted_names_are_true(before: State, after: State) -> Bool {
  after.deleted_invitees.all_changes(before.deleted_invitees, (id, _, new_name) => {
    new_name is some(name)
      and before.people.get(id)?.profile.name == name
      and not after.people.has(id)
  })
}

// Whoever was given their id would inherit their entries in the logbook.
pub fn deleted_stay_deleted(before: State, after: State) -> Bool {
  after.people.all_changes(before.people, (id, _, new_row) => {
    new_row is none or not after.deleted_invitees.has(id)
  })
}

// ## Appointments

pub fn only_manager_appoints(before: State, after: State, actor: Actor) -> Bool {
  after.appointments.all_changes(before.appointments, (sailor_id, _, new_row) => {
    actor.is_manager
      and sailor_id != actor.id
      and (new_row is none or new_row?.manager_id == actor.id)
  })
}

// ## Passages

pub fn only_arrived_passages(before: State, after: State, now: Moment) -> Bool {
  after.passages.all_new_values(
    before.passages,
    it => it.voyage.arrived,
    day => day <= cape_town.date(now),
  )
}

// This isn't on the Voyage type, since an earlier release may have saved such a date.
pub fn only_full_years(before: State, after: State) -> Bool {
  after.passages.all_new_values(before.passages, it => it.voyage.departed, day => day.year >= 1900)
}

pub fn only_own_confirmation(before: State, after: State, actor: Actor) -> Bool {
  after.berths.all_changes(before.berths, (key, old_row, new_row) => {
    key.1 == actor.id or (old_row?.is_confirmed != true and new_row?.is_confirmed != true)
  })
}

pub fn confirmed_passage_is_settled(before: State, after: State, actor: Actor) -> Bool {
  after.passages.all_changes(before.passages, (id, old_row, new_row) => {
    old_row is none
      or (actor.is_manager and new_row is not none)
      or berths.confirmed_on(before, id) == [actor.id]
  })
}

pub fn berths_have_passages(before: State, after: State) -> Bool {
  after.berths.all_changes(
    before.berths,
    (key, _, new_row) => new_row is none or after.passages.has(key.0),
  )
    and after.passages.all_changes(before.passages, (id, _, new_row) => {
      new_row is not none or after.berths.count_under(id) == 0
    })
}

pub fn loggers_stay_aboard(before: State, after: State) -> Bool {
  after.passages.all_changes(before.passages, (id, old_row, new_row) => {
    now = new_row else return true
    old_row?.logger_id == now.logger_id or berths.is_confirmed(after, id, now.logger_id)
  })
    and after.berths.all_changes(before.berths, (key, old_row, new_row) => {
      old_row?.is_confirmed != true
        or new_row?.is_confirmed == true
        or after.passages.get(key.0)?.logger_id != key.1
    })
}

pub fn no_clashes(before: State, after: State) -> Bool {
  after.berths.all_changes(before.berths, (key, _, new_row) => {
    new_row?.is_confirmed != true or has_no_clash(after, key.0, key.1)
  })
    and after.passages.all_changes(
      before.passages,
      (id, _, new_row) => new_row is none or has_clear_crew(after, id),
    )
}

fn has_no_clash(db: State, passage_id: Str, sailor_id: Str) -> Bool {
  claim result == berths.is_clear(db, passage_id, sailor_id)

  berths.clash(db, passage_id, sailor_id) is none
}

fn has_clear_crew(db: State, passage_id: Str) -> Bool {
  claim result == berths.is_crew_clear(db, passage_id)

  berths.confirmed_on(db, passage_id).all(sailor_id => has_no_clash(db, passage_id, sailor_id))
}

pub spec fn nobody_is_in_two_places(db: State) -> Bool {
  every key, berth in db.berths.contents() {
    if berth.is_confirmed { berths.is_clear(db, key.0, key.1) }
  }
}

pub proof fn a_new_firm_has_no_clashes() { claim nobody_is_in_two_places(State {}) }

// ## References

pub fn only_vouches_for_others(before: State, after: State, actor: Actor) -> Bool {
  after.references.all_new_values(
    before.references,
    it => (it.writer_id, it.sailor_id),
    ((writer_id, sailor_id)) => writer_id == actor.id and sailor_id != actor.id,
  )
}

pub fn only_up_to_own_level(before: State, after: State) -> Bool {
  after.references.all_new_values(
    before.references,
    it => (it.writer_id, it.level),
    ((writer_id, level)) => reaches(levels.level_of(before, writer_id), level),
  )
}

// Even its writer can only change its words, and the date that goes with them.
pub fn only_writer_changes(before: State, after: State, actor: Actor) -> Bool {
  after.references.all_changes(before.references, (_, old_row, new_row) => {
    was = old_row else return true
    now = new_row else return was.writer_id == actor.id
    was.writer_id == actor.id
      and now == Reference { ..was, remarks: now.remarks, reworded_at: now.reworded_at }
  })
}

// Everyone sees the date, so if it moved at any other time, it could give away a change of advice.
pub fn rewording_is_dated(before: State, after: State, now: Moment) -> Bool {
  after.references.all_changes(before.references, (_, old_row, new_row) => {
    saved = new_row else return true
    was = old_row else return saved.reworded_at is none
    saved.reworded_at == if saved.remarks == was.remarks { was.reworded_at } else { some(now) }
  })
}

pub fn advice_follows_reference(before: State, after: State, actor: Actor) -> Bool {
  after.advice.all_changes(before.advice, (id, _, new_row) => {
    stored = new_row else return not after.references.has(id)
    after.references.get(id) is some(it)
      and it.writer_id == actor.id
      and it.sailor_id == stored.owner
  })
    and after.references.all_changes(
      before.references,
      (id, _, new_row) => new_row is not none or not after.advice.has(id),
    )
}

pub fn references_are_between_shipmates(before: State, after: State) -> Bool {
  after.references.all_new_values(
    before.references,
    it => (it.passage_id, it.writer_id, it.sailor_id),
    ((passage_id, writer_id, sailor_id)) => {
      berths.is_confirmed(after, passage_id, writer_id)
        and berths.is_confirmed(after, passage_id, sailor_id)
    },
  )
}

pub fn cited_berths_stay(before: State, after: State) -> Bool {
  after.berths.all_changes(before.berths, (key, _, new_row) => {
    new_row?.is_confirmed == true or not berths.is_cited(after, key.0, key.1)
  })
}

// ## The logbook

pub fn deeds_are_logged(before: State, after: State) -> Bool {
  after.appointments.all_changes(before.appointments, (sailor_id, _, new_row) => {
    deed = if new_row is some(now) { Deed.appointed(now.level) } else { Deed.ended_appointment }
    is_logged(before, after, sailor_id, deed)
  })
    and after.references.all_changes(
      before.references,
      (_, old_row, new_row) => match (old_row, new_row) {
        (none, some(now)) => is_logged(before, after, now.sailor_id, :vouched(now.level))
        (some(was), none) => is_logged(before, after, was.sailor_id, :withdrew(was.level))
        else => true
      },
    )
}

fn is_logged(before: State, after: State, sailor_id: Str, deed: Deed) -> Bool {
  not after.logbook.all_changes(before.logbook, (_, _, new_row) => {
    not (new_row is some(entry) and entry.sailor_id == sailor_id and entry.deed == deed)
  })
}

pub fn entries_are_true(before: State, after: State, actor: Actor, now: Moment) -> Bool {
  after.logbook.size() <= before.logbook.size() + 1
    and after.logbook.all_changes(before.logbook, (_, _, new_row) => {
      entry = new_row else return true
      entry.actor_id == actor.id and entry.at == now and was_done(before, after, entry)
    })
}

fn was_done(before: State, after: State, entry: Entry) -> Bool {
  appointment = after.appointments.get(entry.sailor_id)
  match entry.deed {
    :appointed(level) => appointment is some(it)
      and (it.level, it.manager_id, it.made_at) == (level, entry.actor_id, entry.at)
    :ended_appointment => appointment is none and before.appointments.has(entry.sailor_id)
    :vouched(level) => not after.references.all_changes(
      before.references,
      (_, old_row, new_row) => { not (old_row is none and is_about(entry, level, new_row)) },
    )
    :withdrew(level) => not after.references.all_changes(
      before.references,
      (_, old_row, new_row) => { not (new_row is none and is_about(entry, level, old_row)) },
    )
  }
}

fn is_about(entry: Entry, level: Level, row: Reference?) -> Bool {
  row is some(it)
    and (it.writer_id, it.sailor_id, it.level) == (entry.actor_id, entry.sailor_id, level)
}

// Each new entry lists just the levels that the change moved.
pub spec fn entries_have_the_changes(before: State, after: State) -> Bool {
  every id, entry in after.logbook.contents() {
    if before.logbook.row(id) is none {
      levels.are_changes(levels.awards(before), levels.awards(after), entry.changes)
    }
  }
}
