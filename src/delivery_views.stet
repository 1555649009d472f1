// Deliveries as the page shows them.
import fields
import server/backend { User }
import ./access
import ./rows { Delivery, Place, Voyage }
import ./state { State }

pub data DeliveryCard { key id: Text, voyage: Voyage, revision: Int, places: List<Place> }

pub DeliveryCard is fields.Fields

// The open ones come first, soonest first, and then the rest, latest first.
export query list(user: User, db: State) -> List<DeliveryCard> {
  viewer = access.viewer(db, user)
  in_order = access.deliveries(db, viewer)
    .map((id, delivery) => (id, delivery))
    .sorted_by(((_, delivery)) => list_order(delivery))
  in_order.map(((id, delivery)) => card(id, delivery))
}

fn list_order(delivery: Delivery) -> (Int, Int) {
  day = delivery.voyage.departed.day_number()
  if delivery.stage is :open { (0, day) } else { (1, -day) }
}

export query one(user: User, db: State, id: Text) -> DeliveryCard {
  card(id, access.delivery(db, access.viewer(db, user), id))
}

fn card(id: Str, delivery: Delivery) -> DeliveryCard {
  DeliveryCard { id, voyage: delivery.voyage, revision: delivery.revision, places: delivery.places }
}
