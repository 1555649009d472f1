// Whether a delivery can sail. Like the levels that it rests on, this is never saved.
import ../share/places { qualifies }
import ./roll { Roll }
import ./rows { Delivery, Place }
import ./state { State }

pub table Standing | label: Str {
  at_risk          | "At risk"
  needs_crew       | "Needs crew"
  ready            | "Ready"
  logged           | "Logged"
  canceled         | "Canceled"
}

pub fn standing(db: State, roll: Roll, delivery: Delivery) -> Standing {
  match delivery.stage {
    :canceled => :canceled
    :logged(passage_id) => if db.passages.has(passage_id) { :logged } else { :canceled }
    :open if delivery.places.any(place => risk(roll, place) is not none) => :at_risk
    :open if delivery.places.all(place => place.holder is :accepted(_)) => :ready
    :open => :needs_crew
  }
}

pub type Risk = has_left | unqualified | both

// Returns why whoever has accepted this place of an open delivery can't fill it.
pub fn risk(roll: Roll, place: Place) -> Risk? {
  :accepted(sailor_id) = place.holder else return none
  is_in_firm = roll.people.get(sailor_id)?.status == :active
  risk_of(is_in_firm, qualifies(roll.level(sailor_id), place.needs))
}

table risk_of(is_in_firm: Bool, is_qualified: Bool) -> Risk? {
  true  | true  => none
  true  | false => :unqualified
  false | true  => :has_left
  false | false => :both
}
