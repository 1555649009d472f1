// Logging a delivery, which makes an ordinary passage of it.
import calls { Edit, Seen }
import server/backend { Tx }
import ./access
import ./deliveries
import ./passages
import ./rows { Voyage }
import ./state { State }

// The skipper's corrections go in the passage, and the delivery keeps the details that were
// planned.
export mutation log(
  edit db: State,
  edit tx: Tx,
  id: Text,
  seen: Seen<Int>,
  change: Edit<Voyage>,
) -> Voyage {
  viewer = access.actor(db, tx)
  delivery = access.open_delivery(db, viewer, id)
  if not access.may_log(viewer, delivery) {
    fail calls.forbidden("Only whoever has accepted the skipper's place can log a delivery.")
  }

  voyage = change.over(delivery.voyage)
  deliveries.check_revision(delivery, seen)
  crew = delivery.accepted_ids().filter(it => db.people.get(it)?.status == :active)
  passage_id = passages.add(edit db, edit tx, voyage, crew)
  db.deliveries.put(id, delivery.closed(:logged(passage_id)))
  voyage
}
