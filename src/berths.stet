// Who was on which passage. Both the rules and the mutations ask these.
import ./rows { Voyage }
import ./state { State }

pub fn is_confirmed(db: State, passage_id: Str, sailor_id: Str) -> Bool {
  claim result == (db.berths.row((passage_id, sailor_id))?.is_confirmed == true)

  db.berths.get((passage_id, sailor_id))?.is_confirmed == true
}

// Whether a reference by or for the sailor comes from this passage.
pub fn is_cited(db: State, passage_id: Str, sailor_id: Str) -> Bool {
  db.references.count_by(it => it.berth, (passage_id, sailor_id)) > 0
}

// The ids of everyone who is named on a passage, whether or not they've confirmed it.
pub fn named_on(db: State, passage_id: Str) -> List<Text> {
  claim every id: Text {
    result.has(id) == (db.berths.row((passage_id, id)) is not none)
  }

  db.berths.all().under(passage_id).keys().map(key => key.1)
}

pub fn confirmed_on(db: State, passage_id: Str) -> List<Text> {
  claim every id: Text {
    result.has(id) == (db.berths.row((passage_id, id))?.is_confirmed == true)
  }

  named_on(db, passage_id).filter(id => is_confirmed(db, passage_id, id))
}

// The ids of the passages that name a sailor, whether or not they've confirmed them.
pub fn naming(db: State, sailor_id: Str) -> List<Text> {
  claim every id: Text {
    result.has(id) == (db.berths.row((id, sailor_id)) is not none)
  }

  db.berths.all_with_key(it => it.sailor, sailor_id).keys().map(key => key.0)
}

// Returns another passage that the sailor has confirmed, if they'd have been on both at once.
pub fn clash(db: State, passage_id: Str, sailor_id: Str) -> Voyage? {
  claim (result is none) == is_clear(db, passage_id, sailor_id)

  voyage = try db.passages.get(passage_id)?.voyage
  naming(db, sailor_id)
    .filter(id => id != passage_id and is_confirmed(db, id, sailor_id))
    .filter_map(id => db.passages.get(id)?.voyage)
    .first_where(other => other.overlaps(voyage))
}

// Whether each other passage that the sailor has confirmed is over before this one, or comes after.
pub spec fn is_clear(db: State, passage_id: Text, sailor_id: Text) -> Bool {
  every other_id: Text {
    if other_id != passage_id
        and db.berths.row((other_id, sailor_id))?.is_confirmed == true
        and db.passages.row(passage_id) is some(this)
        and db.passages.row(other_id) is some(other) {
      this.voyage.is_over_before(other.voyage) or other.voyage.is_over_before(this.voyage)
    }
  }
}

pub spec fn is_crew_clear(db: State, passage_id: Text) -> Bool {
  every sailor_id: Text {
    if db.berths.row((passage_id, sailor_id))?.is_confirmed == true {
      is_clear(db, passage_id, sailor_id)
    }
  }
}
