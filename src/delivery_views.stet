// Deliveries as the page shows them.
import fields
import server/backend { User }
import ./access { Viewer }
import ./levels
import ./rating { Awards }
import ./readiness { Risk, Standing }
import ./roll { Roll, Sailor }
import ./rows { Delivery, Place, Voyage }
import ./state { State }

// `crew` has the names of those who have accepted, in the order of their places.
pub data DeliveryRow { key id: Text, voyage: Voyage, standing: Standing, crew: Text }

pub DeliveryRow is fields.Fields

// The open ones come first, soonest first, and then the rest, latest first.
export query list(user: User, db: State) -> List<DeliveryRow> {
  claim if succeeds {
    every row in result { is_true(db, levels.awards(db), row.id, row.standing) }
  }

  viewer = access.viewer(db, user)
  roll = Roll(db, viewer)
  rows = access.deliveries(db, viewer).map((id, delivery) => DeliveryRow {
    id,
    voyage: delivery.voyage,
    standing: readiness.standing(db, roll, delivery),
    crew: delivery.accepted_ids().map(sailor_id => roll.name(sailor_id)).join(", "),
  })

  rows.sorted_by(list_order)
}

fn list_order(row: DeliveryRow) -> (Int, Int) {
  day = row.voyage.departed.day_number()
  if row.standing is :logged | :canceled { (1, -day) } else { (0, day) }
}

// `sailor` is whoever has the place, or an offer of it.
pub data PlaceCard { place: Place, sailor: Sailor?, is_mine: Bool, may_give_up: Bool, risk: Risk? }

pub data DeliveryCard {
  key id: Text,
  voyage: Voyage,
  revision: Int,
  standing: Standing,
  places: List<PlaceCard>,
  passage_id: Text?,  // if it's logged, and that passage hasn't been deleted
  may_change: Bool,
  may_restore: Bool,
  may_log: Bool,
}

export query one(user: User, db: State, id: Text) -> DeliveryCard {
  claim if succeeds { is_true(db, levels.awards(db), id, result.standing) }

  viewer = access.viewer(db, user)
  card(db, viewer, Roll(db, viewer), id, access.delivery(db, viewer, id))
}

// The open deliveries on which the viewer has a place or an offer, soonest first.
pub fn own(db: State, viewer: Viewer, roll: Roll) -> List<DeliveryCard> {
  claim every it in result { is_true(db, roll.awards, it.id, it.standing) }

  cards(db, viewer, roll, access.own_deliveries(db, viewer))
}

// The soonest come first. Only a manager is warned of them.
pub fn at_risk(db: State, viewer: Viewer, roll: Roll) -> List<DeliveryCard> {
  claim if viewer.is_manager { are_those_at_risk(db, roll.awards, result) }

  var found = access.managed_deliveries(db, viewer)
  found.retain((_, delivery) => readiness.standing(db, roll, delivery) is :at_risk)
  prove every id, saved in found {
    db.deliveries.row(id) is some(it)
      and identical(it, saved)
      and readiness.is_standing_of(db, roll.awards, saved, :at_risk)
  }

  cards(db, viewer, roll, found)
}

fn cards(db: State, viewer: Viewer, roll: Roll, found: Map<Text, Delivery>) -> List<DeliveryCard> {
  claim every it in result {
    found.get(it.id) is some(saved)
      and readiness.is_standing_of(db, roll.awards, saved, it.standing)
  }

  claim every id, _ in found {
    any it in result { it.id == id }
  }

  found
    .map((id, delivery) => card(db, viewer, roll, id, delivery))
    .sorted_by(it => it.voyage.departed)
}

fn card(db: State, viewer: Viewer, roll: Roll, id: Str, delivery: Delivery) -> DeliveryCard {
  claim result.id == id and readiness.is_standing_of(db, roll.awards, delivery, result.standing)

  standing = readiness.standing(db, roll, delivery)
  DeliveryCard {
    id,
    voyage: delivery.voyage,
    revision: delivery.revision,
    standing,
    places: delivery.places.map(place => PlaceCard {
      place,
      sailor: place.holder.sailor_id().map(sailor_id => roll.sailor(sailor_id)),
      is_mine: place.holder.sailor_id() == viewer.id,
      may_give_up: delivery.stage is :open and place.holder == :accepted(viewer.id),
      risk: if delivery.stage is :open { readiness.risk(db, roll, place) } else { none },
    }),
    passage_id: if delivery.stage is :logged(passage_id) and standing is :logged {
      passage_id
    } else {
      none
    },
    may_change: viewer.is_manager and delivery.stage is :open,
    may_restore: viewer.is_manager and standing is :canceled,
    may_log: access.may_log(viewer, delivery),
  }
}

pub spec fn is_true(db: State, awards: Awards, id: Text, shown: Standing) -> Bool {
  db.deliveries.row(id) is some(saved) and readiness.is_standing_of(db, awards, saved, shown)
}

pub spec fn are_those_at_risk(db: State, awards: Awards, shown: [DeliveryCard]) -> Bool {
  (every it in shown {
    it.standing is :at_risk and is_true(db, awards, it.id, :at_risk)
  })
    and every id: Text {
      if is_true(db, awards, id, :at_risk) {
        any it in shown { it.id == id }
      }
    }
}
