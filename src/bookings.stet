// Who is booked on which delivery. Both the rules and the mutations ask these.
import ./rows { Delivery, Voyage }
import ./state { State }

// The open deliveries on which a sailor has a place or an offer, by id.
pub fn holding(db: State, sailor_id: Str) -> Map<Text, Delivery> {
  db.deliveries.all_with_key(it => it.holder, sailor_id).to_map()
}

// Returns another open delivery that the sailor has accepted, if it's at the same time as `voyage`.
pub fn clash(db: State, delivery_id: Str, voyage: Voyage, sailor_id: Str) -> Voyage? {
  for id, other in holding(db, sailor_id) {
    if id != delivery_id and other.is_accepted_by(sailor_id) and other.voyage.overlaps(voyage) {
      return other.voyage
    }
  }

  none
}
