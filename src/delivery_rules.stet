// The tests behind those of `State.rules` that are about deliveries.
import ../share/cape_town
import ../share/places { qualifies }
import ./berths
import ./bookings
import ./levels
import ./readiness
import ./rows { Delivery, Place }
import ./rules { Actor }
import ./state { State }

pub fn only_manager_plans(before: State, after: State, actor: Actor) -> Bool {
  actor.is_manager or after.deliveries.all_changes(before.deliveries, (_, old_row, new_row) => {
    (some(was), some(now)) = (old_row, new_row) else return false
    is_answer(was, now, actor.id) or (now.stage is :logged(_) and is_only_closed(was, now))
  })
}

// Whether the sailor has only accepted their own place, or let it go.
fn is_answer(was: Delivery, now: Delivery, sailor_id: Str) -> Bool {
  now.voyage == was.voyage
    and now.stage == was.stage
    and now.places.size == was.places.size
    and every at in 0..was.places.size { is_answered(was.places[at], now.places[at], sailor_id) }
}

fn is_answered(was: Place, now: Place, sailor_id: Str) -> Bool {
  now == was
    or (was.holder.sailor_id() == sailor_id
      and (now == was.held_by(:nobody) or now == was.held_by(:accepted(sailor_id))))
}

// Whether the details, the places and those who had accepted are all as they were.
fn is_only_closed(was: Delivery, now: Delivery) -> Bool {
  now.voyage == was.voyage
    and now.places.size == was.places.size
    and every at, place in was.places {
      now.places[at] == place
        or (place.holder is :offered(_) and now.places[at] == place.held_by(:nobody))
    }
}

pub fn only_planned_ahead(before: State, after: State, now: Moment) -> Bool {
  after.deliveries.all_changes(before.deliveries, (_, old_row, new_row) => {
    planned = new_row else return true
    old_row is not none or planned.voyage.departed >= cape_town.date(now)
  })
}

// Any change to an accepted place counts as accepting it afresh, so nobody can raise what it needs.
pub fn only_own_acceptance(before: State, after: State, actor: Actor) -> Bool {
  after.deliveries.all_changes(before.deliveries, (_, old_row, new_row) => {
    now = new_row else return true
    now.places.all(place => {
      :accepted(sailor_id) = place.holder else return true
      (old_row is some(was) and was.places.has(place))
        or (sailor_id == actor.id
          and before.people.get(sailor_id)?.status == :active
          and qualifies(levels.level_of(before, sailor_id), place.needs))
    })
  })
}

pub fn new_departure_is_offered_again(before: State, after: State) -> Bool {
  after.deliveries.all_changes(before.deliveries, (_, old_row, new_row) => {
    (some(was), some(now)) = (old_row, new_row) else return true
    (now.voyage.departed == was.voyage.departed
        and now.voyage.origin == was.voyage.origin
        and now.voyage.destination == was.voyage.destination)
      or now.places.all(place => place.holder is not :accepted(_))
  })
}

pub fn closed_ones_are_only_restored(before: State, after: State) -> Bool {
  after.deliveries.all_changes(before.deliveries, (_, old_row, new_row) => {
    was = old_row else return true
    now = new_row else return false
    if was.stage is :open { return now.stage is :open or is_only_closed(was, now) }
    readiness.shows_as_canceled(before, was)
      and now.stage is :open
      and now.voyage == was.voyage
      and now.places == was.places
  })
}

pub fn only_skipper_logs(before: State, after: State, actor: Actor) -> Bool {
  after.deliveries.all_changes(before.deliveries, (_, old_row, new_row) => {
    some(:logged(passage_id)) = new_row?.stage else return true
    old_row is some(was)
      and was.places[0].holder == :accepted(actor.id)
      and berths.is_confirmed(after, passage_id, actor.id)
      and after.passages.get(passage_id) is some(passage)
      and (before.passages.has(passage_id) or passage.logger_id == actor.id)
  })
}

// A proof starts from any rows at all, so this and `no_double_booking` skip what was there before.
// At a start nothing was, and they test every row.
pub fn one_place_each(before: State, after: State) -> Bool {
  after.deliveries.all_changes(before.deliveries, (_, old_row, new_row) => {
    now = new_row else return true
    has_no_repeats(now) or (old_row is some(was) and not has_no_repeats(was))
  })
}

pub fn has_no_repeats(delivery: Delivery) -> Bool {
  every at, place in delivery.places {
    every other_at, other in delivery.places {
      at == other_at
        or place.holder.sailor_id() is none
        or place.holder.sailor_id() != other.holder.sailor_id()
    }
  }
}

pub proof fn a_newcomer_is_no_repeat(was: Delivery, now: Delivery, at: Int) {
  require now.places.size == was.places.size and 0 <= at < now.places.size
  require every other_at, other in was.places {
    other_at == at
      or (now.places[other_at].holder.sailor_id() == other.holder.sailor_id()
        and now.places[at].holder.sailor_id() != other.holder.sailor_id())
  }

  claim if has_no_repeats(was) { has_no_repeats(now) }
}

pub fn no_double_booking(before: State, after: State) -> Bool {
  after.deliveries.all_changes(before.deliveries, (id, old_row, new_row) => {
    now = new_row else return true
    has_free_crew(after, id, old_row, now)
  })
}

fn has_free_crew(db: State, id: Str, old_row: Delivery?, now: Delivery) -> Bool {
  claim result == is_crew_kept_or_free(db, id, old_row, now)

  now.stage is not :open or now.accepted_ids().all(sailor_id => {
    was_booked(old_row, now, sailor_id) or bookings.clash(db, id, now.voyage, sailor_id) is none
  })
}

fn was_booked(old_row: Delivery?, now: Delivery, sailor_id: Str) -> Bool {
  old_row is some(was)
    and was.stage is :open
    and was.voyage == now.voyage
    and was.is_accepted_by(sailor_id)
}

spec fn is_crew_kept_or_free(db: State, id: Text, old_row: Delivery?, now: Delivery) -> Bool {
  every sailor_id: Text {
    if bookings.books(now, sailor_id) {
      was_booked(old_row, now, sailor_id) or bookings.is_free(db, id, now.voyage, sailor_id)
    }
  }
}

pub spec fn new_bookings_are_free(before: State, after: State) -> Bool {
  every id, now in after.deliveries.contents() {
    is_crew_kept_or_free(after, id, before.deliveries.row(id), now)
  }
}

// Of any two bookings, either both were there before, or one has just been tested against the
// other.
pub proof fn no_pair_clashes(before: State, after: State) {
  claim if bookings.nobody_is_double_booked(before) and new_bookings_are_free(before, after) {
    bookings.nobody_is_double_booked(after)
  }
}

pub fn one_delivery_each(before: State, after: State) -> Bool {
  after.deliveries.all_changes(before.deliveries, (id, _, new_row) => {
    some(:logged(passage_id)) = new_row?.stage else return true
    is_only_link(after, id, passage_id)
  })
}

fn is_only_link(db: State, id: Str, passage_id: Str) -> Bool {
  claim result == every other_id, other in db.deliveries.contents() {
    other_id == id or other.stage != :logged(passage_id)
  }

  bookings.linking(db, passage_id).all(other_id => other_id == id)
}

pub fn offers_can_be_answered(before: State, after: State) -> Bool {
  after.deliveries.all_changes(before.deliveries, (_, _, new_row) => {
    now = new_row else return true
    now.places.all(place => {
      :offered(sailor_id) = place.holder else return true
      now.stage is :open and after.people.get(sailor_id)?.status == :active
    })
  })
    and after.people.all_changes(before.people, (id, _, new_row) => {
      new_row?.status == :active
        or bookings.holding(after, id).all((_, delivery) => delivery.is_accepted_by(id))
    })
}
