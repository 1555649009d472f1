// Who is booked on which delivery, and which passages are deliveries'. Both the rules and the
// mutations ask these.
import ./rows { Delivery, Voyage }
import ./state { State }

// The open deliveries on which a sailor has a place or an offer, by id.
pub fn holding(db: State, sailor_id: Str) -> Map<Text, Delivery> {
  claim every id, delivery in result {
    db.deliveries.row(id) == delivery and delivery.stage is :open and delivery.is_held_by(sailor_id)
  }

  claim every id, delivery in db.deliveries.contents() {
    if delivery.stage is :open and delivery.is_held_by(sailor_id) { result.has(id) }
  }

  db.deliveries.all_with_key(it => it.holder, sailor_id).to_map()
}

// Returns another open delivery that the sailor has accepted, if it's at the same time as `voyage`.
pub fn clash(db: State, delivery_id: Str, voyage: Voyage, sailor_id: Str) -> Voyage? {
  claim (result is none) == is_free(db, delivery_id, voyage, sailor_id)

  for id, other in holding(db, sailor_id) {
    if id != delivery_id and other.is_accepted_by(sailor_id) and other.voyage.overlaps(voyage) {
      return other.voyage
    }
  }

  none
}

// Whether each other open delivery that the sailor has accepted is over before `voyage`, or comes
// after.
pub spec fn is_free(db: State, delivery_id: Text, voyage: Voyage, sailor_id: Text) -> Bool {
  every id, other in db.deliveries.contents() {
    if id != delivery_id and books(other, sailor_id) {
      other.voyage.is_over_before(voyage) or voyage.is_over_before(other.voyage)
    }
  }
}

pub spec fn books(delivery: Delivery, sailor_id: Text) -> Bool {
  delivery.stage is :open and delivery.is_accepted_by(sailor_id)
}

pub spec fn nobody_is_double_booked(db: State) -> Bool {
  every id, delivery in db.deliveries.contents() {
    every sailor_id: Text {
      if books(delivery, sailor_id) { is_free(db, id, delivery.voyage, sailor_id) }
    }
  }
}

pub proof fn a_new_firm_has_no_double_booking() { claim nobody_is_double_booked(State {}) }

// The ids of the deliveries that were logged as this passage.
pub fn linking(db: State, passage_id: Str) -> List<Text> {
  claim every id: Text {
    result.has(id) == (db.deliveries.row(id)?.stage == :logged(passage_id))
  }

  db.deliveries.all_with_key(it => it.passage, passage_id).keys()
}

pub fn is_linked(db: State, passage_id: Str) -> Bool { linking(db, passage_id).first() is not none }
