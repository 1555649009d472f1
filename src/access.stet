// Who may see and do what. Queries and mutations get their rows from these functions, which refuse
// a caller who has no right to them. What's left to a mutation is whether the change itself is
// fair, as with a level that's too high, dates that clash or a press that's late.
import calls
import server/backend { Staff, Tx, User }
import server/private_rows
import server/store
import ./berths
import ./bookings
import ./readiness
import ./roles
import ./rows { Appointment, Delivery, Entry, Passage, Person, Place, Reference, UserName }
import ./state { State }

// A caller who belongs to the firm. Only this module can make one.
pub check Viewer { pub readonly id: Text, pub readonly is_manager: Bool }

pub fn viewer(db: State, user: User) -> Viewer { admit(db, user.id, user.role) }

// A mutation asks this instead, since the rules are proved about `tx.user_id`.
pub fn actor(db: State, tx: Tx) -> Viewer { admit(db, tx.user_id, tx.role) }

fn admit(db: State, id: Str, rank: Int) -> Viewer {
  claim succeeds == (db.people.row(id)?.status == :active)
  claim if succeeds { result.id == id }

  if not is_in_firm(db, id) {
    fail calls.forbidden("You've joined. The manager has yet to let you in.").with_code("waiting")
  }

  Viewer { id, is_manager: roles.with_rank(rank) is :manager }
}

// Only someone who has been let in is ever made a manager.
pub fn manager(staff: Staff) -> Viewer { Viewer { id: staff.id, is_manager: true } }

pub fn is_manager(user: User) -> Bool { roles.with_rank(user.role) is :manager }

// ## People

// They've been invited or let in, and haven't left. The rules and the claims spell this out for
// themselves, so that one slip can't change both.
pub fn is_in_firm(db: State, id: Str) -> Bool { db.people.get(id)?.status == :active }

// This is all that someone may see while they wait to be let in.
pub fn own_row(db: State, user: User) -> Person {
  db.people.get(user.id) else fail calls.not_found()
}

// Everyone who is in the firm or has been, by id.
pub fn sailors(db: State, _viewer: Viewer) -> Map<Text, Person> {
  var everyone = db.people.all().to_map()
  everyone.retain((_, person) => person.status.is_listed)
  everyone
}

pub fn sailor(db: State, _viewer: Viewer, id: Str) -> Person {
  if db.people.get(id) is some(person) and person.status.is_listed { return person }
  fail calls.not_found("There's no such sailor in the firm.")
}

// Their names, by id.
pub fn deleted_invitees(db: State, _viewer: Viewer) -> Map<Text, UserName> {
  db.deleted_invitees.all().to_map()
}

pub fn newcomer_count(db: State, viewer: Viewer) -> Int {
  if viewer.is_manager {
    db.people.all().values().count(person => person.status is :waiting)
  } else {
    0
  }
}

// Managers can also see those who haven't been let in.
pub fn anyone(db: State, _manager: Staff, id: Str) -> Person {
  db.people.get(id) else fail calls.not_found("That account has been deleted.")
}

// ## Appointments

// By sailor.
pub fn appointments(db: State, _viewer: Viewer) -> Map<Text, Appointment> {
  db.appointments.all().to_map()
}

pub fn appointment(db: State, _viewer: Viewer, sailor_id: Str) -> Appointment? {
  db.appointments.get(sailor_id)
}

pub fn may_appoint(viewer: Viewer, sailor_id: Str) -> Bool {
  viewer.is_manager and viewer.id != sailor_id
}

// This goes by `tx.user_id`, for the same reason as `actor`.
pub fn sailor_to_appoint(db: State, staff: Staff, tx: Tx, id: Str) -> Person {
  if id == tx.user_id {
    fail calls.forbidden("You can't appoint yourself. That takes another manager.")
  }

  sailor(db, manager(staff), id)
}

// ## Passages

pub fn passages(db: State, _viewer: Viewer) -> Map<Text, Passage> { db.passages.all().to_map() }

pub fn passage(db: State, _viewer: Viewer, id: Str) -> Passage {
  db.passages.get(id) else fail calls.not_found("That passage has been deleted.")
}

pub type PassageAction = correct | delete | confirm | leave | change_crew

// Returns the passage if the viewer may do this to it. Otherwise they're told why not.
pub fn passage_to(db: State, viewer: Viewer, id: Str, action: PassageAction) -> Passage {
  saved = passage(db, viewer, id)
  if passage_refusal(db, viewer, id, action) is some(reason) { fail calls.forbidden(reason) }
  saved
}

// The page's buttons come from this too, so it offers only what the server would allow.
pub fn passage_refusal(db: State, viewer: Viewer, id: Str, action: PassageAction) -> Str? {
  if action is :correct and viewer.is_manager { return none }
  if action is :leave and berths.is_cited(db, id, viewer.id) {
    return "A reference by you or for you comes from this passage, so you can't come off its crew."
  }

  is_shared = berths.confirmed_on(db, id).size > 1
  passage_rules(action, part_in(db, viewer, id), is_shared)
}

type Part = logger | confirmed | named | outsider

fn part_in(db: State, viewer: Viewer, passage_id: Str) -> Part {
  berth = db.berths.get((passage_id, viewer.id)) else return :outsider
  if db.passages.get(passage_id)?.logger_id == viewer.id { return :logger }
  if berth.is_confirmed { :confirmed } else { :named }
}

// The first row that matches wins. `is_shared` says that a shipmate has confirmed the passage.
table passage_rules(action: PassageAction, part: Part, is_shared: Bool) -> Str? {
  :correct or :delete | :logger   | false => none
  :correct            | :logger   | true  => "A shipmate has confirmed it, so only a manager can correct it."
  :delete             | :logger   | true  => "A shipmate has confirmed it, so it can't be deleted."
  :correct or :delete | _         | _     => "You didn't log this passage."
  _                   | :outsider | _     => "You aren't named on this passage."
  :confirm            | :named    | _     => none
  :confirm            | _         | _     => "You've already confirmed this passage."
  :leave              | :logger   | _     => "You logged this passage, so you can't come off its crew."
  :leave              | _         | _     => none
  :change_crew        | :named    | _     => "Confirm that you were aboard first."
  :change_crew        | _         | _     => none
}

// ## Deliveries

pub fn deliveries(db: State, _viewer: Viewer) -> Map<Text, Delivery> {
  db.deliveries.all().to_map()
}

pub fn own_deliveries(db: State, viewer: Viewer) -> Map<Text, Delivery> {
  bookings.holding(db, viewer.id)
}

pub fn managed_deliveries(db: State, viewer: Viewer) -> Map<Text, Delivery> {
  if viewer.is_manager { deliveries(db, viewer) } else { Map() }
}

pub fn delivery(db: State, _viewer: Viewer, id: Str) -> Delivery {
  db.deliveries.get(id) else fail calls.not_found("There's no such delivery.")
}

// Only an open delivery can be changed.
pub fn open_delivery(db: State, viewer: Viewer, id: Str) -> Delivery {
  saved = delivery(db, viewer, id)
  match readiness.stage_now(db, saved) {
    :open => saved
    :logged(_) => fail calls.invalid("This delivery has already been logged.")
    :canceled => fail calls.invalid("This delivery has been canceled.")
  }
}

pub fn canceled_delivery(db: State, viewer: Viewer, id: Str) -> Delivery {
  saved = delivery(db, viewer, id)
  match readiness.stage_now(db, saved) {
    :open => fail calls.invalid("This delivery is already open.")
    :logged(_) => fail calls.invalid("This delivery has been logged, so it can't be restored.")
    :canceled => saved
  }
}

pub fn may_log(viewer: Viewer, saved: Delivery) -> Bool {
  saved.stage is :open and saved.places[0].holder == :accepted(viewer.id)
}

pub fn delivery_to_log(db: State, viewer: Viewer, id: Str) -> Delivery {
  saved = open_delivery(db, viewer, id)
  if not may_log(viewer, saved) {
    fail calls.forbidden("Only whoever has accepted the skipper's place can log a delivery.")
  }

  saved
}

// The passage that a skipper logs their delivery as.
pub fn passage_to_choose(db: State, viewer: Viewer, id: Str) -> Passage {
  saved = passage(db, viewer, id)
  if not berths.is_confirmed(db, id, viewer.id) {
    fail calls.forbidden("You can only choose a passage that you've confirmed.")
  }

  saved
}

pub fn check_is_own(viewer: Viewer, place: Place) {
  if place.holder.sailor_id() != viewer.id { fail calls.forbidden("That isn't your place.") }
}

// ## References

pub fn reference(db: State, _viewer: Viewer, id: Str) -> Reference {
  db.references.get(id) else fail calls.not_found("That reference has been withdrawn.")
}

// These three give references by id, oldest first.
pub fn references_for(db: State, _viewer: Viewer, sailor_id: Str) -> Map<Text, Reference> {
  db.references.all_with_key(it => it.sailor, sailor_id).to_map()
}

pub fn references_by(db: State, _viewer: Viewer, writer_id: Str) -> Map<Text, Reference> {
  db.references.all_with_key(it => it.writer, writer_id).to_map()
}

pub fn references_from(db: State, _viewer: Viewer, passage_id: Str) -> Map<Text, Reference> {
  db.references.all_with_key(it => it.passage, passage_id).to_map()
}

// A reference's private advice, or "" if it isn't by the viewer or for them.
pub fn advice(db: State, viewer: Viewer, id: Str) -> Text {
  claim if not result.is_empty() {
    db.references.row(id) is some(it) and (viewer.id == it.writer_id or viewer.id == it.sailor_id)
  }

  claim result == advice_for(db, viewer.id, id)

  saved = db.references.get(id) else return ""
  if viewer.id != saved.writer_id and viewer.id != saved.sailor_id { return "" }
  stored = db.advice.get(id) else return ""
  stored.read(private_rows.read_as(saved.sailor_id)) else ""
}

pub spec fn advice_for(db: State, viewer_id: Text, id: Text) -> Text {
  if db.references.row(id) is some(it)
      and (viewer_id == it.writer_id or viewer_id == it.sailor_id)
      and db.advice.row(id) is some(stored) {
    stored.read(private_rows.read_as(it.sailor_id)) else ""
  } else {
    ""
  }
}

// How often a reference has been reworded, or 0 if it isn't by the viewer.
pub fn rewordings(db: State, viewer: Viewer, id: Str) -> Int {
  claim result == rewordings_for(db, viewer.id, id)

  if db.references.get(id)?.writer_id != viewer.id { return 0 }
  stored = db.rewordings.get(id) else return 0
  stored.read(private_rows.read_as(viewer.id)) else 0
}

pub spec fn rewordings_for(db: State, viewer_id: Text, id: Text) -> Int {
  if db.references.row(id)?.writer_id == viewer_id and db.rewordings.row(id) is some(stored) {
    stored.read(private_rows.read_as(viewer_id)) else 0
  } else {
    0
  }
}

pub fn own_reference(db: State, viewer: Viewer, id: Str) -> Reference {
  saved = reference(db, viewer, id)
  if saved.writer_id != viewer.id {
    fail calls.forbidden("Only its writer can withdraw or reword a reference.")
  }

  saved
}

// Returns why the writer can't vouch for this sailor from this passage, whatever the level.
pub fn vouch_refusal(db: State, writer_id: Str, passage_id: Str, sailor_id: Str) -> Str? {
  if writer_id == sailor_id { return "You can't vouch for yourself." }
  if not berths.is_confirmed(db, passage_id, writer_id)
      or not berths.is_confirmed(db, passage_id, sailor_id) {
    return "You can vouch for a shipmate once you've both confirmed the passage."
  }

  if db.references.count_by(it => it.occasion, (passage_id, writer_id, sailor_id)) > 0 {
    return "You've already vouched for them from this passage."
  }

  none
}

// ## The logbook

const entries_per_page = 30

// The newest come first. The first cursor is "".
pub fn entries(db: State, _viewer: Viewer, about: Text?, cursor: Str) -> store.Page<(Text, Entry)> {
  if about is some(sailor_id) {
    theirs = db.logbook.all_with_key(it => it.person, sailor_id)
    return theirs.reversed()
      .page(cursor, entries_per_page, (id, entry) => some((copy id, copy entry)))
  }

  db.logbook.all()
    .reversed()
    .page(cursor, entries_per_page, (id, entry) => some((copy id, copy entry)))
}
