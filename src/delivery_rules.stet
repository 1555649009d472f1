// The tests behind those of `State.rules` that are about deliveries.
import ../share/cape_town
import ./rules { Actor }
import ./state { State }

pub fn only_manager_plans(before: State, after: State, actor: Actor) -> Bool {
  actor.is_manager or after.deliveries.all_changes(before.deliveries, (_, _, _) => false)
}

pub fn only_planned_ahead(before: State, after: State, now: Moment) -> Bool {
  after.deliveries.all_changes(before.deliveries, (_, old_row, new_row) => {
    planned = new_row else return true
    old_row is not none or planned.voyage.departed >= cape_town.date(now)
  })
}
