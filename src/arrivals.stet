// Logging a delivery, as a new passage or as one that's there already.
import calls { Edit, Seen }
import server/backend { Tx, User }
import ./access
import ./bookings
import ./passages
import ./revisions
import ./rows { Delivery, Voyage }
import ./sea_time { Sailed }
import ./state { State }

// The skipper's corrections go in the passage, and the delivery keeps the details that were
// planned.
export mutation log(
  edit db: State,
  edit tx: Tx,
  id: Text,
  seen: Seen<Int>,
  change: Edit<Voyage>,
) -> Voyage {
  delivery = access.delivery_to_log(db, access.actor(db, tx), id)
  voyage = change.over(delivery.voyage)
  revisions.check_delivery(delivery, seen)
  crew = delivery.accepted_ids().filter(it => access.is_in_firm(db, it))
  passage_id = passages.add(edit db, edit tx, voyage, crew)
  close(edit db, id, delivery, passage_id)
  voyage
}

// The user's confirmed passages that clash with these dates, and that no delivery links to.
export query clashing(user: User, db: State, voyage: Voyage) -> List<Sailed> {
  viewer = access.viewer(db, user)
  sea_time.sailed(db, viewer, viewer.id)
    .filter(it => it.voyage.overlaps(voyage) and not bookings.is_linked(db, it.id))
}

// Logs the delivery as the passage that its skipper has chosen.
export mutation link(edit db: State, edit tx: Tx, id: Text, seen: Seen<Int>, chosen: Seen<Sailed>) {
  claim if succeeds { db.deliveries.row(id)?.stage == :logged(chosen.value.id) }

  // Passages, their crews, references, miles and the logbook all come from the other tables.
  claim identical(db, State { ..old db, deliveries: db.deliveries, revisions: db.revisions })

  (viewer, passage_id) = (access.actor(db, tx), chosen.value.id)
  delivery = access.delivery_to_log(db, viewer, id)
  revisions.check_delivery(delivery, seen)
  voyage = access.passage_to_choose(db, viewer, passage_id).voyage
  chosen.check_unchanged(
    Sailed { id: passage_id, voyage },
    message: "That passage has changed since you saw it. Look again.",
  )

  close(edit db, id, delivery, passage_id)
  revisions.raise(edit db, :link(passage_id))
}

fn close(edit db: State, id: Str, delivery: Delivery, passage_id: Str) {
  if bookings.is_linked(db, passage_id) {
    fail calls.invalid("That passage already belongs to another delivery.")
  }

  db.deliveries.put(id, delivery.closed(:logged(passage_id)))
}
