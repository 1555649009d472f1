// Logging a passage, and settling who was aboard.
import calls { Edit, Seen }
import server/backend { Tx }
import ../share/cape_town
import ./access { Viewer }
import ./berths
import ./revisions
import ./rows { Berth, Passage, Voyage }
import ./state { State }

// A sailor has only one passage on any dates, so a late one would bring back one that they've since
// logged and deleted.
export mutation log(
  edit db: State,
  edit tx: Tx,
  seen: Seen<Int>,
  voyage: Voyage,
  shipmates: List<Text>,
) -> Text {
  viewer = access.actor(db, tx)
  revisions.check(db, :deleted_passage(viewer.id, voyage.departed, voyage.arrived), seen)
  add(edit db, edit tx, voyage, shipmates)
}

// Whoever logs a passage was on it. Each of their shipmates has to confirm it for themselves.
pub fn add(edit db: State, edit tx: Tx, voyage: Voyage, shipmates: [Text]) -> Text {
  viewer = access.actor(db, tx)
  check_dates(voyage, tx.now)
  id = tx.new_id()
  db.passages.insert(id, Passage { voyage, logger_id: tx.user_id })
  db.berths.put((id, tx.user_id), Berth { is_confirmed: true })
  for shipmate in shipmates {
    invariant berths.is_confirmed(db, id, tx.user_id)
    invariant every key: (Text, Text) {
      key.0 == id or db.berths.row(key) == (old db).berths.row(key)
    }

    name_on(edit db, viewer, id, shipmate)
  }

  check_crew_is_free(db, viewer, id)
  id
}

export mutation correct(
  edit db: State,
  edit tx: Tx,
  id: Text,
  seen: Seen<Int>,
  change: Edit<Voyage>,
) -> Voyage {
  viewer = access.actor(db, tx)
  passage = access.passage_to(db, viewer, id, :correct)
  voyage = change.over(passage.voyage)
  revisions.decide(edit db, :details(id), seen)
  check_dates(voyage, tx.now)
  db.passages.put(id, Passage { ..passage, voyage })
  check_crew_is_free(db, viewer, id)
  voyage
}

export mutation delete(edit db: State, edit tx: Tx, id: Text, seen: Seen<Int>) {
  voyage = access.passage_to(db, access.actor(db, tx), id, :delete).voyage
  revisions.check(db, :link(id), seen)
  revisions.decide(edit db, :details(id), seen)
  revisions.raise(edit db, :deleted_passage(tx.user_id, voyage.departed, voyage.arrived))
  for sailor_id in berths.named_on(db, id) {
    invariant every key, berth in db.berths.contents() { (old db).berths.row(key) == berth }
    invariant every key, berth in (old db).berths.contents() {
      key.0 == id or db.berths.row(key) == berth
    }

    // The proof of the rules can't tell this from the refusal above.
    if sailor_id != tx.user_id and berths.is_confirmed(db, id, sailor_id) {
      panic("a passage that a shipmate has confirmed can't be deleted")
    }

    db.berths.remove((id, sailor_id))
  }

  db.passages.remove(id)
}

// The sailor confirms the dates and miles that they were shown, and not a later version.
export mutation confirm(
  edit db: State,
  edit tx: Tx,
  id: Text,
  seen: Seen<Voyage>,
  seen_crew: Seen<Int>,
) {
  viewer = access.actor(db, tx)
  seen.check_unchanged(access.passage_to(db, viewer, id, :confirm).voyage)
  revisions.decide(edit db, :berth(id, tx.user_id), seen_crew)
  db.berths.put((id, tx.user_id), Berth { is_confirmed: true })
  check_is_free(db, viewer, id, tx.user_id)
}

// The user says that they weren't aboard. `had_confirmed` is how they stood when they pressed. If
// they've confirmed since, the revision would stop the press too, but could only say that the crew
// has changed. This tells them that they're still on it, and holds whatever revision is sent.
export mutation leave(edit db: State, edit tx: Tx, id: Text, seen: Seen<Int>, had_confirmed: Bool) {
  // A confirmation is only taken back by someone who knew of it.
  claim if not had_confirmed and berths.is_confirmed(old db, id, tx.user_id) { fails }

  _ = access.passage_to(db, access.actor(db, tx), id, :leave)
  if not had_confirmed and berths.is_confirmed(db, id, tx.user_id) {
    fail calls.invalid("You've since confirmed this passage, so you're still on its crew.")
  }

  revisions.decide(edit db, :berth(id, tx.user_id), seen)
  db.berths.remove((id, tx.user_id))
}

export mutation add_shipmate(
  edit db: State,
  edit tx: Tx,
  id: Text,
  seen: Seen<Int>,
  sailor_id: Text,
) {
  viewer = access.actor(db, tx)
  _ = access.passage_to(db, viewer, id, :change_crew)
  name_on(edit db, viewer, id, sailor_id)
  revisions.decide(edit db, :berth(id, sailor_id), seen)
}

export mutation remove_shipmate(
  edit db: State,
  edit tx: Tx,
  id: Text,
  seen: Seen<Int>,
  sailor_id: Text,
) {
  _ = access.passage_to(db, access.actor(db, tx), id, :change_crew)
  if berths.is_confirmed(db, id, sailor_id) {
    fail calls.forbidden(
      "They've confirmed that they were aboard, so only they can take that back."
    )
  }

  // If they're already off it, even a late press has nothing to undo.
  if not db.berths.has((id, sailor_id)) { return }
  revisions.decide(edit db, :berth(id, sailor_id), seen)
  db.berths.remove((id, sailor_id))
}

fn name_on(edit db: State, viewer: Viewer, passage_id: Str, sailor_id: Str) {
  if db.berths.has((passage_id, sailor_id)) { return }
  person = access.sailor(db, viewer, sailor_id)
  if person.status is :left {
    fail calls.invalid("{person.profile.name} has left the firm, so can't confirm a passage.")
  }

  db.berths.put((passage_id, sailor_id), Berth { is_confirmed: false })
}

// A date field takes the year 27 as 0027.
pub fn check_year(voyage: Voyage) {
  if voyage.departed.year < 1900 {
    fail calls.invalid("Write the year in full, as in 2027.", field: "departed")
  }
}

fn check_dates(voyage: Voyage, now: Moment) {
  check_year(voyage)
  if voyage.arrived > cape_town.date(now) {
    fail calls.invalid("Log a passage once it has arrived.", field: "arrived")
  }
}

fn check_crew_is_free(db: State, viewer: Viewer, passage_id: Str) {
  claim if succeeds { berths.is_crew_clear(db, passage_id) }

  for sailor_id in berths.confirmed_on(db, passage_id) {
    check_is_free(db, viewer, passage_id, sailor_id)
  }
}

fn check_is_free(db: State, viewer: Viewer, passage_id: Str, sailor_id: Str) {
  claim succeeds == berths.is_clear(db, passage_id, sailor_id)

  other = berths.clash(db, passage_id, sailor_id) else return
  who = if sailor_id == viewer.id {
    "You were"
  } else {
    "{access.sailor(db, viewer, sailor_id).profile.name} was"
  }

  fail calls.invalid(
    "{who} aboard {other.yacht} then, from {other.departed} to {other.arrived}. Nobody is on two passages at once."
  ).with_code("clash")
}
