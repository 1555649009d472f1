// Planning a delivery.
import calls
import server/backend { Staff, Tx }
import ../share/cape_town
import ../share/level { Level }
import ../share/places { max_places, suits_skipper }
import ./rows { Delivery, Place, Voyage }
import ./state { State }

// `places` has the level that each one needs, beginning with the skipper's.
pub data Plan { voyage: Voyage, places: List<Level?> }

export mutation plan(_: Staff, edit db: State, edit tx: Tx, plan: Plan) -> Text {
  if plan.voyage.departed < cape_town.date(tx.now) {
    fail calls.invalid("A new delivery departs today or later.", field: "voyage.departed")
  }

  check_place_count(plan.places.size)
  check_skipper_level(plan.places[0])
  var places = List<Place>()
  for needs in plan.places { places.push(Place { id: tx.new_id(), needs }) }
  id = tx.new_id()
  db.deliveries.insert(id, Delivery { voyage: plan.voyage, places })
  id
}

fn check_place_count(count: Int) {
  if not 1 <= count <= max_places {
    fail calls.invalid("A delivery has from 1 to {max_places} places.")
  }
}

fn check_skipper_level(needs: Level?) {
  if not suits_skipper(needs) {
    fail calls.invalid("The skipper's place needs a coastal or ocean skipper.")
  }
}
