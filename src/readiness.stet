// Whether a delivery can sail. Like the levels that it rests on, this is never saved.
import time
import ../share/level { Level }
import ../share/places { qualifies }
import ./access
import ./bookings
import ./rating { Awards }
import ./roll { Roll, Shift }
import ./rows { Delivery, Place, Stage }
import ./state { State }

pub table Standing | label: Str {
  at_risk          | "At risk"
  needs_crew       | "Needs crew"
  ready            | "Ready"
  logged           | "Logged"
  canceled         | "Canceled"
}

pub fn standing(db: State, roll: Roll, delivery: Delivery) -> Standing {
  claim is_standing_of(db, roll.awards, delivery, result)

  match stage_now(db, delivery) {
    :canceled => :canceled
    :logged(_) => :logged
    :open if delivery.places.any(place => risk(db, roll, place) is not none) => :at_risk
    :open if delivery.places.all(place => place.holder is :accepted(_)) => :ready
    :open => :needs_crew
  }
}

// Deleting a delivery's passage makes it canceled, though its row still says that it was logged.
pub fn stage_now(db: State, delivery: Delivery) -> Stage {
  match delivery.stage {
    :logged(passage_id) if not db.passages.has(passage_id) => :canceled
    else => delivery.stage
  }
}

// The rules and the claims ask this and not `stage_now`, so that one slip can't change both.
pub fn shows_as_canceled(db: State, delivery: Delivery) -> Bool {
  delivery.stage is :canceled
    or (delivery.stage is :logged(passage_id) and not db.passages.has(passage_id))
}

pub spec fn is_standing_of(db: State, awards: Awards, delivery: Delivery, shown: Standing) -> Bool {
  is_ready = every place in delivery.places {
    place.holder is :accepted(id) and can_fill(db, awards, id, place)
  }

  is_at_risk = any place in delivery.places {
    place.holder is :accepted(id) and not can_fill(db, awards, id, place)
  }

  (shown is :ready) == (delivery.stage is :open and is_ready)
    and (shown is :at_risk) == (delivery.stage is :open and is_at_risk)
    and (shown is :canceled) == shows_as_canceled(db, delivery)
}

spec fn can_fill(db: State, awards: Awards, sailor_id: Text, place: Place) -> Bool {
  db.people.row(sailor_id)?.status == :active
    and if place.needs is some(level) { rating.holds(awards, sailor_id, level) }
}

pub type Risk = has_left | unqualified | both

// Returns why whoever has accepted this place of an open delivery can't fill it.
pub fn risk(db: State, roll: Roll, place: Place) -> Risk? {
  :accepted(sailor_id) = place.holder else return none
  risk_of(access.is_in_firm(db, sailor_id), qualifies(roll.level(sailor_id), place.needs))
}

table risk_of(is_in_firm: Bool, is_qualified: Bool) -> Risk? {
  true  | true  => none
  true  | false => :unqualified
  false | true  => :has_left
  false | false => :both
}

// An accepted place, on an open delivery, whose sailor would stop being qualified for it.
pub data Endangered {
  key place_id: Text,
  name: Text,
  needs: Level,
  yacht: Text,
  departs: time.Date,
}

// The soonest come first.
pub fn endangered_by(db: State, shifts: [Shift]) -> List<Endangered> {
  var found = List<Endangered>()
  for Shift { sailor_id, name, from, to } in shifts {
    for _, Delivery { voyage, places, .. } in bookings.holding(db, sailor_id) {
      place = places.first_where(it => it.holder == :accepted(sailor_id)) else continue
      needs = place.needs else continue
      if qualifies(from, needs) and not qualifies(to, needs) {
        found.push(Endangered {
          place_id: place.id,
          name,
          needs,
          yacht: voyage.yacht,
          departs: voyage.departed,
        })
      }
    }
  }

  found.sorted_by(it => (it.departs, it.place_id[..]))
}
