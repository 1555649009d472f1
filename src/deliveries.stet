// Planning, changing, canceling and restoring a delivery.
import calls { Edit, Seen }
import server/backend { Staff, Tx }
import ../share/cape_town
import ../share/level { Level }
import ../share/places { max_places, suits_skipper }
import ./access { Viewer }
import ./bookings
import ./crewing
import ./passages
import ./readiness
import ./revisions
import ./rows { Delivery, Place, Voyage }
import ./state { State }

// `places` has the level that each one needs, beginning with the skipper's.
pub data Plan { voyage: Voyage, places: List<Level?> }

export mutation plan(_: Staff, edit db: State, edit tx: Tx, plan: Plan) -> Text {
  if plan.voyage.departed < cape_town.date(tx.now) {
    fail calls.invalid("A new delivery departs today or later.", field: "voyage.departed")
  }

  check_place_count(plan.places.size)
  check_skipper_level(plan.places[0])
  var places = List<Place>()
  for needs in plan.places { places.push(Place { id: tx.new_id(), needs }) }
  id = tx.new_id()
  db.deliveries.insert(id, Delivery { voyage: plan.voyage, places })
  id
}

export mutation change(
  staff: Staff,
  edit db: State,
  id: Text,
  seen: Seen<Int>,
  change: Edit<Voyage>,
) -> Voyage {
  // Whoever is still booked after a change of details is free at the new dates.
  claim if succeeds and (old db).deliveries.row(id)?.voyage != result {
    every sailor_id: Text {
      if db.deliveries.row(id) is some(now) and now.is_accepted_by(sailor_id) {
        bookings.is_free(db, id, result, sailor_id)
      }
    }
  }

  viewer = access.manager(staff)
  was = access.open_delivery(db, viewer, id)
  voyage = change.over(was.voyage)
  revisions.check_delivery(was, seen)
  if voyage == was.voyage { return voyage }
  passages.check_year(voyage)
  places = if voyage.departs_as(was.voyage) {
    check_crew_is_free(db, viewer, id, was, voyage)
    was.places
  } else {
    was.places.map(place => offered_again(db, place))
  }

  db.deliveries.put(id, Delivery { ..was, voyage, places, revision: was.revision + 1 })
  voyage
}

fn check_crew_is_free(db: State, viewer: Viewer, id: Str, delivery: Delivery, voyage: Voyage) {
  claim succeeds == is_crew_free(db, id, delivery, voyage)

  for sailor_id in delivery.accepted_ids() {
    other = bookings.clash(db, id, voyage, sailor_id) else continue
    name = access.sailor(db, viewer, sailor_id).profile.name
    fail calls.invalid("{name} is {crewing.Obstacle.booked(other).in_words()}.")
  }
}

spec fn is_crew_free(db: State, id: Text, delivery: Delivery, voyage: Voyage) -> Bool {
  every sailor_id: Text {
    if delivery.is_accepted_by(sailor_id) { bookings.is_free(db, id, voyage, sailor_id) }
  }
}

// Someone who has left can't have an offer, so their place is emptied.
fn offered_again(db: State, place: Place) -> Place {
  :accepted(sailor_id) = place.holder else return place
  place.held_by(if access.is_in_firm(db, sailor_id) { :offered(sailor_id) } else { :nobody })
}

// Canceling raises no revision, since only a restoring can follow it, and that does.
export mutation cancel(staff: Staff, edit db: State, id: Text, seen: Seen<Int>) {
  delivery = access.open_delivery(db, access.manager(staff), id)
  revisions.check_delivery(delivery, seen, message: none)
  db.deliveries.put(id, delivery.closed(:canceled))
}

export mutation restore(staff: Staff, edit db: State, id: Text, seen: Seen<Int>) {
  // Neither past dates nor a crew at risk stop it.
  claim succeeds == is_restorable(old db, id, seen.value)
  claim if succeeds { db.deliveries.row(id)?.stage == :open }

  // Nobody finds themselves booked for a place, or for details, that they hadn't accepted.
  claim every other_id, now in db.deliveries.contents() {
    (old db).deliveries.row(other_id) is some(was)
      and now.voyage == was.voyage
      and now.places == was.places
  }

  // Levels, miles, passages and the logbook all come from the other tables.
  claim identical(db, State { ..old db, deliveries: db.deliveries })

  viewer = access.manager(staff)
  was = access.canceled_delivery(db, viewer, id)
  revisions.check_delivery(was, seen, message: none)

  // Its crew have been free to accept other deliveries since it was closed.
  check_crew_is_free(db, viewer, id, was, was.voyage)
  db.deliveries.put(id, Delivery { ..was, stage: :open, revision: was.revision + 1 })
}

spec fn is_restorable(db: State, id: Text, seen_revision: Int) -> Bool {
  db.deliveries.row(id) is some(it)
    and readiness.shows_as_canceled(db, it)
    and it.revision == seen_revision
    and is_crew_free(db, id, it, it.voyage)
}

// ## Places

export mutation add_place(staff: Staff, edit db: State, edit tx: Tx, id: Text, needs: Level?) {
  delivery = access.open_delivery(db, access.manager(staff), id)
  check_place_count(delivery.places.size + 1)
  places = delivery.places + [Place { id: tx.new_id(), needs }]
  db.deliveries.put(id, Delivery { ..delivery, places })
}

export mutation set_level(
  staff: Staff,
  edit db: State,
  id: Text,
  seen: Seen<Place>,
  needs: Level?,
) {
  var delivery = access.open_delivery(db, access.manager(staff), id)
  at = crewing.find_empty(delivery, seen)
  if at == 0 { check_skipper_level(needs) }
  delivery.places[at] = Place { ..delivery.places[at].held_by(:nobody), needs }
  db.deliveries.put(id, delivery)
}

export mutation remove_place(staff: Staff, edit db: State, id: Text, seen: Seen<Place>) {
  delivery = access.open_delivery(db, access.manager(staff), id)
  if seen.value.id == delivery.places[0].id {
    fail calls.invalid("The skipper's place can't be removed.")
  }

  at = crewing.find_empty(delivery, seen)
  places = delivery.places[..at] + delivery.places[at + 1..]
  db.deliveries.put(id, Delivery { ..delivery, places })
}

fn check_place_count(count: Int) {
  if not 1 <= count <= max_places {
    fail calls.invalid("A delivery has from 1 to {max_places} places.")
  }
}

fn check_skipper_level(needs: Level?) {
  if not suits_skipper(needs) {
    fail calls.invalid("The skipper's place needs a coastal or ocean skipper.")
  }
}
