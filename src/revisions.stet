// How a late press is stopped, on the server and on the page.
//
// A press is late if what it decides has been decided again since its screen was drawn. Comparing
// values would miss a thing that has changed back, or has come and gone. So each decision raises a
// revision. A query sends that with the screen, the press brings it back, and its mutation refuses
// the press if the saved revision has moved on. A revision is kept in one of three places:
// - Most are in `State.revisions`, and outlast what they're about. A mutation calls `decide`.
// - A delivery and each of its places have one in their own row. A mutation calls `check_delivery`,
//   or compares the whole place. New details or a restoring raise a delivery's, and every change to
//   a place has to go through `Place.held_by`, which raises the place's.
// - A reference's words have a count in `State.rewordings`, which is private because it counts
//   changes to the advice too. src/references.stet gives that to `check_not_behind`.
//
// The server can only tell what a screen was sent. A screen also follows other people's changes, so
// it may have caught up without the person noticing. The page passes a value in one of two ways:
// - `calls.deciding_on` stops the next press once after the value changes, so that they look again.
//   Use it where any change matters to what they're agreeing to, as for Delete, Cancel or Accept.
// - `as_shown` leaves the check to the server. Use it where the revision also moves with decisions
//   that don't matter to this one, as a crew's does with each berth, or where the form's draft or
//   another `deciding_on` already points out the changes that do.
import calls { Seen }
import time
import unicode
import ./rows { Delivery }
import ./state { State }

// What a press decides.
pub type Subject =
  | account(id: Text)  // someone's role, their status and their invitation
  | deleted_invitation(email: Text)
  | profile(id: Text)
  | appointment(sailor_id: Text)
  | details(passage_id: Text)
  | link(passage_id: Text)  // that a delivery was logged as it
  | deleted_passage(logger_id: Text, departed: time.Date, arrived: time.Date)
  | berth(passage_id: Text, sailor_id: Text)
  | reference(passage_id: Text, writer_id: Text, sailor_id: Text)  // whether there is one

// A screen can't be sent a revision for each thing that isn't there, such as a shipmate who has yet
// to be named. So related subjects are numbered in one series, and the screen is sent its latest.
pub type Series =
  | accounts
  | profile(id: Text)
  | appointment(sailor_id: Text)
  | passage(id: Text)  // its details and its link
  | deletions(logger_id: Text)
  | crew(passage_id: Text)
  | references(writer_id: Text, sailor_id: Text)

// The two parts of a key are saved, so neither these names nor those below can be respelled.
fn Series.key(self) -> Text {
  match self {
    :accounts => "accounts"
    :profile(id) => "profile of {id}"
    :appointment(sailor_id) => "appointment of {sailor_id}"
    :passage(id) => "passage {id}"
    :deletions(logger_id) => "deletions by {logger_id}"
    :crew(passage_id) => "crew of {passage_id}"
    :references(writer_id, sailor_id) => "references by {writer_id} for {sailor_id}"
  }
}

// The subject's series, and then its name in that.
fn Subject.key(self) -> (Text, Text) {
  match self {
    :account(id) => key_in(:accounts, id)
    :deleted_invitation(email) => key_in(:accounts, unicode.fold_simple(email))
    :profile(id) => key_in(:profile(id), "")
    :appointment(sailor_id) => key_in(:appointment(sailor_id), "")
    :details(passage_id) => key_in(:passage(passage_id), "details")
    :link(passage_id) => key_in(:passage(passage_id), "link")
    :deleted_passage(logger_id, departed, arrived) =>
      key_in(:deletions(logger_id), "{departed} {arrived}")
    :berth(passage_id, sailor_id) => key_in(:crew(passage_id), sailor_id)
    :reference(passage_id, writer_id, sailor_id) =>
      key_in(:references(writer_id, sailor_id), passage_id)
  }
}

fn key_in(series: Series, name: Str) -> (Text, Text) { (series.key(), name) }

// ## What a screen is sent

// It's 0 until the first decision.
pub fn of(db: State, subject: Subject) -> Int { db.revisions.get(subject.key()) else 0 }

// This stands for every subject in the series.
pub fn latest_in(db: State, series: Series) -> Int { highest_under(db, series.key()) }

fn highest_under(db: State, series_key: Str) -> Int {
  claim result >= 0
  claim every name: Text {
    if db.revisions.row((series_key, name)) is some(it) { it <= result }
  }

  db.revisions.all().under(series_key).values().max() else 0
}

// ## What a mutation calls

// Call this for each decision, once the caller is known to be allowed to make it.
pub fn decide(edit db: State, subject: Subject, seen: Seen<Int>) {
  check(db, subject, seen)
  raise(edit db, subject)
}

// Refuses a press that was made before the latest decision about its subject.
pub fn check(db: State, subject: Subject, seen: Seen<Int>) {
  claim succeeds == (of(db, subject) <= seen.value)

  check_not_behind(seen, of(db, subject), refusal(subject))
}

// Records a decision. The claim in src/main.stet lists the few that do so without `decide`.
pub fn raise(edit db: State, subject: Subject) {
  claim of(db, subject) > of(old db, subject)
  claim every key, was in (old db).revisions.contents() {
    db.revisions.row(key) is some(now) and now >= was
  }

  db.revisions.put(subject.key(), highest_under(db, subject.key().0) + 1)
}

// A press may be ahead of the saved revision, as when it brings the latest in a whole series.
pub fn check_not_behind(seen: Seen<Int>, saved: Int, message: Str) {
  claim succeeds == (saved <= seen.value)

  // This gives the refusal that the page knows as someone else's change. It only tests for
  // equality, and the larger of the two is what was seen unless the press is behind.
  seen.check_unchanged(max(seen.value, saved), message: message)
}

// A delivery's revision is in no series, so a press has to bring exactly that. A message of none
// gives Stet's usual words.
pub fn check_delivery(
  delivery: Delivery,
  seen: Seen<Int>,
  message: Str? = "This delivery has changed since you saw it. Look again.",
) {
  claim succeeds == (delivery.revision == seen.value)

  seen.check_unchanged(delivery.revision, message: message)
}

fn refusal(subject: Subject) -> Text {
  what = match subject {
    :account(_) | :deleted_invitation(_) => "Their role, status or invitation has"
    :profile(_) => "Your profile has"
    :appointment(_) => "Their appointment has"
    :details(_) => "This passage has"
    :link(_) => "This passage is now a delivery's, so it has"
    :deleted_passage(_, _, _) => "Your passage on those dates has"
    :berth(_, _) => "This passage's crew has"
    :reference(_, _, _) => "Your reference for them from this passage has"
  }

  "{what} changed since you saw it. Look again."
}
