// The tests behind those of `State.rules` that are about late presses.
import server/members { NewRole }
import ./revisions { Subject }
import ./state { State }

pub fn none_is_taken_back(before: State, after: State) -> Bool {
  after.revisions.all_changes(before.revisions, (_, old_row, new_row) => {
    (new_row else 0) >= (old_row else 0)
  })
}

fn is_counted(before: State, after: State, subject: Subject) -> Bool {
  revisions.of(after, subject) > revisions.of(before, subject)
}

pub fn roles_are_counted(before: State, after: State, given: [NewRole]) -> Bool {
  given.all(it => not before.people.has(it.id) or is_counted(before, after, :account(it.id)))
}

pub fn people_are_counted(before: State, after: State) -> Bool {
  after.people.all_changes(before.people, (id, old_row, new_row) => {
    was = old_row else return true
    now = new_row else return is_counted(before, after, :account(id))
    (now.status == was.status or is_counted(before, after, :account(id)))
      and (now.profile == was.profile or is_counted(before, after, :profile(id)))
  })
}

pub fn appointments_are_counted(before: State, after: State) -> Bool {
  after.appointments.all_changes(before.appointments, (id, _, _) => {
    is_counted(before, after, :appointment(id))
  })
}

// A berth isn't decided on by itself if it comes or goes with its passage, or goes with its sailor.
pub fn passages_are_counted(before: State, after: State) -> Bool {
  after.passages.all_changes(before.passages, (id, old_row, _) => {
    old_row is none or is_counted(before, after, :details(id))
  })
    and after.berths.all_changes(before.berths, (key, _, _) => {
      not (before.passages.has(key.0) and after.passages.has(key.0) and after.people.has(key.1))
        or is_counted(before, after, :berth(key.0, key.1))
    })
}

// A rule can't look inside a count of rewordings, so it asks only that the count is different.
pub fn references_are_counted(before: State, after: State) -> Bool {
  after.references.all_changes(before.references, (id, old_row, new_row) => {
    match (old_row, new_row) {
      (some(it), none) | (none, some(it)) =>
        is_counted(before, after, :reference(it.passage_id, it.writer_id, it.sailor_id))
      else => after.rewordings.get(id) != before.rewordings.get(id)
    }
  })
    and after.advice.all_changes(before.advice, (id, _, _) => {
      not (before.references.has(id) and after.references.has(id))
        or after.rewordings.get(id) != before.rewordings.get(id)
    })
}
