// A sailor's record at sea, which counts only the passages that they've confirmed.
import ./access { Viewer }
import ./berths
import ./rows { Voyage }
import ./state { State }

pub data Sailed { key id: Text, voyage: Voyage }

// The latest arrival comes first.
pub fn sailed(db: State, viewer: Viewer, sailor_id: Str) -> List<Sailed> {
  latest_first(
    db,
    viewer,
    berths.naming(db, sailor_id).filter(id => berths.is_confirmed(db, id, sailor_id)),
  )
}

// The passages that name the sailor, and are waiting for their answer.
pub fn unconfirmed(db: State, viewer: Viewer, sailor_id: Str) -> List<Sailed> {
  latest_first(
    db,
    viewer,
    berths.naming(db, sailor_id).filter(id => not berths.is_confirmed(db, id, sailor_id)),
  )
}

pub fn miles(passages: [Sailed]) -> Int { passages.sum(it => it.voyage.miles) }

fn latest_first(db: State, viewer: Viewer, ids: [Text]) -> List<Sailed> {
  ids
    .map(id => Sailed { id, voyage: access.passage(db, viewer, id).voyage })
    .sorted_by(it => (it.voyage.arrived, it.voyage.departed))
    .reversed()
}
