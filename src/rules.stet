// The tests behind `State.rules`. Each compares the State before a change with the State after it.
import ./state { State }

// Whoever is making the change.
pub data Actor { id: Text, is_manager: Bool }

pub fn only_own_profile(before: State, after: State, actor: Actor) -> Bool {
  actor.is_manager or after.people.all_changes(before.people, (id, _, _) => id == actor.id)
}

pub fn only_manager_lets_in(before: State, after: State, actor: Actor) -> Bool {
  actor.is_manager or after.people.all_changes(before.people, (_, old_row, new_row) => {
    new_row?.status == (old_row?.status else :waiting)
  })
}

pub fn only_manager_appoints(before: State, after: State, actor: Actor) -> Bool {
  after.appointments.all_changes(before.appointments, (sailor_id, _, new_row) => {
    actor.is_manager
      and sailor_id != actor.id
      and (new_row is none or new_row?.manager_id == actor.id)
  })
}
