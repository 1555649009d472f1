// Offering a delivery's places, and answering an offer.
import calls { Seen }
import unicode
import server/backend { Staff, Tx }
import ../share/level { Level, rank_of }
import ../share/places { qualifies }
import ./access
import ./bookings
import ./delivery_rules
import ./levels
import ./roll { Roll, Sailor }
import ./rows { Delivery, Place, Voyage }
import ./state { State }

// The lowest levels come first. There's nobody once the place has been filled or has gone.
export query eligible(staff: Staff, db: State, id: Text, place_id: Text) -> List<Sailor> {
  viewer = access.manager(staff)
  (delivery, roll) = (access.delivery(db, viewer, id), Roll(db, viewer))
  at = delivery.places.find_where(place => place.id == place_id) else return []
  if delivery.stage is not :open or delivery.places[at].holder is not :nobody { return [] }
  roll.people.keys()
    .map(sailor_id => roll.sailor(sailor_id))
    .filter(it => obstacle(db, id, delivery, at, it.id, it.level) is none)
    .sorted_by(it => (rank_of(it.level), unicode.name_key(it.name)))
}

export mutation offer(staff: Staff, edit db: State, id: Text, seen: Seen<Place>, sailor_id: Text) {
  viewer = access.manager(staff)
  var delivery = access.open_delivery(db, viewer, id)
  at = find_empty(delivery, seen)
  name = access.sailor(db, viewer, sailor_id).profile.name
  if obstacle(db, id, delivery, at, sailor_id, levels.level_of(db, sailor_id)) is some(found) {
    fail calls.invalid("{name} is {found.in_words()}.")
  }

  spec was = delivery
  delivery.places[at] = delivery.places[at].held_by(:offered(sailor_id))
  proof delivery_rules.a_newcomer_is_no_repeat(was, delivery, at)
  db.deliveries.put(id, delivery)
}

// All that a sailor agrees to when they accept. `revision` is the delivery's.
pub data Terms { voyage: Voyage, revision: Int, place: Place }

export mutation accept(edit db: State, edit tx: Tx, id: Text, seen: Seen<Terms>) {
  // Nobody is booked for details, or for a place, that they weren't shown.
  claim if succeeds {
    db.deliveries.row(id) is some(it)
      and it.voyage == seen.value.voyage
      and it.places.has(seen.value.place.held_by(:accepted(tx.user_id)))
  }

  viewer = access.actor(db, tx)
  var delivery = access.open_delivery(db, viewer, id)
  access.check_is_own(viewer, seen.value.place)
  at = find(delivery, seen.value.place.id)
  place = delivery.places[at]
  seen.check_unchanged(
    Terms { voyage: delivery.voyage, revision: delivery.revision, place },
    message: "This delivery or your place on it has changed since you saw it. Look again.",
  )

  if place.holder is :accepted(_) { fail calls.invalid("You've already accepted this place.") }
  if obstacle(db, id, delivery, at, tx.user_id, levels.level_of(db, tx.user_id)) is some(found) {
    fail calls.invalid("You are {found.in_words()}.")
  }

  delivery.places[at] = place.held_by(:accepted(tx.user_id))
  prove every other_id: Text {
    if delivery.is_accepted_by(other_id) and other_id != tx.user_id {
      (old db).deliveries.row(id) is some(was) and was.is_accepted_by(other_id)
    }
  }

  db.deliveries.put(id, delivery)
  prove bookings.is_free(db, id, seen.value.voyage, tx.user_id)
}

// Declines an offer, or gives up a place that was accepted, whichever the sailor was shown.
export mutation give_up(edit db: State, edit tx: Tx, id: Text, seen: Seen<Place>) {
  viewer = access.actor(db, tx)
  access.check_is_own(viewer, seen.value)
  vacate(edit db, viewer, id, seen)
}

export mutation empty(staff: Staff, edit db: State, id: Text, seen: Seen<Place>) {
  vacate(edit db, access.manager(staff), id, seen)
}

fn vacate(edit db: State, viewer: access.Viewer, id: Str, seen: Seen<Place>) {
  var delivery = access.open_delivery(db, viewer, id)
  at = find_unchanged(delivery, seen)
  delivery.places[at] = delivery.places[at].held_by(:nobody)
  db.deliveries.put(id, delivery)
}

// For someone who is leaving the firm. They keep the places that they've accepted.
pub fn end_offers(edit db: State, sailor_id: Str) {
  claim adds_nobody(old db, db)
  claim every id, was in (old db).deliveries.contents() {
    db.deliveries.row(id) is some(now)
      and (was.stage is :open or now == was)
      and if delivery_rules.has_no_repeats(was) { delivery_rules.has_no_repeats(now) }
  }

  for id, delivery in bookings.holding(db, sailor_id) {
    db.deliveries.put(id, without_offer(delivery, sailor_id))
  }
}

spec fn adds_nobody(before: State, after: State) -> Bool {
  every id, now in after.deliveries.contents() {
    before.deliveries.row(id) is some(was) and is_within(was, now)
  }
}

spec fn is_within(was: Delivery, now: Delivery) -> Bool {
  (now.voyage, now.stage) == (was.voyage, was.stage)
    and (every place in now.places { place.holder is :nobody or was.places.has(place) })
    and every id: Text {
      if now.is_accepted_by(id) { was.is_accepted_by(id) }
    }
}

fn without_offer(delivery: Delivery, sailor_id: Str) -> Delivery {
  claim is_within(delivery, result)
  claim if delivery_rules.has_no_repeats(delivery) { delivery_rules.has_no_repeats(result) }

  places = delivery.places.map(place => if place.holder == :offered(sailor_id) {
    place.held_by(:nobody)
  } else {
    place
  })

  Delivery { ..delivery, places }
}

// ## Finding a place

fn find(delivery: Delivery, place_id: Str) -> Int {
  delivery.places.find_where(place => place.id == place_id)
    else fail calls.not_found("That place has been removed.")
}

fn find_unchanged(delivery: Delivery, seen: Seen<Place>) -> Int {
  at = find(delivery, seen.value.id)
  seen.check_unchanged(
    delivery.places[at],
    message: "That place has changed since you saw it. Look again.",
  )
  at
}

pub fn find_empty(delivery: Delivery, seen: Seen<Place>) -> Int {
  at = find_unchanged(delivery, seen)
  if delivery.places[at].holder is not :nobody { fail calls.invalid("Empty that place first.") }
  at
}

// ## Who is eligible

pub type Obstacle = has_left | unqualified | has_another_place | booked(Voyage)

// Returns why a sailor who holds `level` isn't eligible for the delivery's place at `at`.
fn obstacle(
  db: State,
  id: Str,
  delivery: Delivery,
  at: Int,
  sailor_id: Str,
  level: Level?,
) -> Obstacle? {
  claim (result is none)
    == (db.people.row(sailor_id)?.status == :active
      and qualifies(level, delivery.places[at].needs)
      and (every other_at, other in delivery.places {
        other_at == at or other.holder.sailor_id() != sailor_id
      })
      and bookings.is_free(db, id, delivery.voyage, sailor_id))

  if not access.is_in_firm(db, sailor_id) { return :has_left }
  if not qualifies(level, delivery.places[at].needs) { return :unqualified }
  for other_at, other in delivery.places {
    if other_at != at and other.holder.sailor_id() == sailor_id { return :has_another_place }
  }

  :booked(try bookings.clash(db, id, delivery.voyage, sailor_id))
}

// This follows "You are" or "Ann is".
pub fn Obstacle.in_words(self) -> Text {
  match self {
    :has_left => "no longer in the firm"
    :unqualified => "not qualified for this place"
    :has_another_place => "already down for another place on this delivery"
    :booked(other) => "booked on {other.yacht} then, from {other.departed} to {other.arrived}"
  }
}
