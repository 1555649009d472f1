// Deliveries as the page shows them.
import fields
import server/backend { User }
import ./access { Viewer }
import ./readiness { Risk, Standing }
import ./roll { Roll, Sailor }
import ./rows { Delivery, Place, Voyage }
import ./state { State }

// `crew` has the names of those who have accepted, in the order of their places.
pub data DeliveryRow { key id: Text, voyage: Voyage, standing: Standing, crew: Text }

pub DeliveryRow is fields.Fields

// The open ones come first, soonest first, and then the rest, latest first.
export query list(user: User, db: State) -> List<DeliveryRow> {
  viewer = access.viewer(db, user)
  roll = Roll(db, viewer)
  rows = access.deliveries(db, viewer).map((id, delivery) => DeliveryRow {
    id,
    voyage: delivery.voyage,
    standing: readiness.standing(db, roll, delivery),
    crew: delivery.accepted_ids().map(sailor_id => roll.name(sailor_id)).join(", "),
  })

  rows.sorted_by(list_order)
}

fn list_order(row: DeliveryRow) -> (Int, Int) {
  day = row.voyage.departed.day_number()
  if row.standing is :logged | :canceled { (1, -day) } else { (0, day) }
}

// `sailor` is whoever has the place, or an offer of it.
pub data PlaceCard { place: Place, sailor: Sailor?, is_mine: Bool, risk: Risk? }

pub data DeliveryCard {
  key id: Text,
  voyage: Voyage,
  revision: Int,
  standing: Standing,
  places: List<PlaceCard>,
  passage_id: Text?,  // if it's logged, and that passage hasn't been deleted
  may_change: Bool,
  may_log: Bool,
}

export query one(user: User, db: State, id: Text) -> DeliveryCard {
  viewer = access.viewer(db, user)
  card(db, viewer, Roll(db, viewer), id, access.delivery(db, viewer, id))
}

fn card(db: State, viewer: Viewer, roll: Roll, id: Str, delivery: Delivery) -> DeliveryCard {
  standing = readiness.standing(db, roll, delivery)
  DeliveryCard {
    id,
    voyage: delivery.voyage,
    revision: delivery.revision,
    standing,
    places: delivery.places.map(place => PlaceCard {
      place,
      sailor: place.holder.sailor_id().map(sailor_id => roll.sailor(sailor_id)),
      is_mine: place.holder.sailor_id() == viewer.id,
      risk: if delivery.stage is :open { readiness.risk(roll, place) } else { none },
    }),
    passage_id: if delivery.stage is :logged(passage_id) and standing is :logged {
      passage_id
    } else {
      none
    },
    may_change: viewer.is_manager and delivery.stage is :open,
    may_log: access.may_log(viewer, delivery),
  }
}
