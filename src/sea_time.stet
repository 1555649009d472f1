// A sailor's record at sea, which counts only the passages that they've confirmed.
import ./access { Viewer }
import ./berths
import ./rows { Voyage }
import ./state { State }

pub data Sailed { key id: Text, voyage: Voyage }

// The latest arrival comes first.
pub fn sailed(db: State, viewer: Viewer, sailor_id: Str) -> List<Sailed> {
  berths.naming(db, sailor_id)
    .filter(id => berths.is_confirmed(db, id, sailor_id))
    .map(id => Sailed { id, voyage: access.passage(db, viewer, id).voyage })
    .sorted_by(it => (it.voyage.arrived, it.voyage.departed))
    .reversed()
}

pub fn miles(passages: [Sailed]) -> Int { passages.sum(it => it.voyage.miles) }
