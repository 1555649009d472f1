// Numbers the decisions about each thing, so that a late press is stopped even if the thing has
// changed back, or has come and gone. A press brings the revision that its screen was sent.
import calls { Seen }
import time
import unicode
import ./state { State }

// What a press decides. A delivery and its places have revisions of their own, in their rows.
pub type Subject =
  | account(id: Text)  // someone's role, their status and their invitation
  | deleted_invitation(email: Text)
  | profile(id: Text)
  | appointment(sailor_id: Text)
  | passage(id: Text)       // its details
  | link(passage_id: Text)  // that a delivery was logged as it
  | deleted_passage(logger_id: Text, departed: time.Date, arrived: time.Date)
  | berth(passage_id: Text, sailor_id: Text)
  | reference(passage_id: Text, writer_id: Text, sailor_id: Text)  // whether there is one

// A screen can't be sent a revision for each thing that isn't there. So subjects are numbered in
// series, and the latest revision in one stands for all of it. This gives the series, and then the
// subject's name in it. These are saved, so they can't be respelled.
fn Subject.key(self) -> (Text, Text) {
  match self {
    :account(id) => (accounts, id)
    :deleted_invitation(email) => (accounts, unicode.fold_simple(email))
    :profile(id) => ("profile of {id}", "")
    :appointment(sailor_id) => ("appointment of {sailor_id}", "")
    :passage(id) => (passage(id), "details")
    :link(passage_id) => (passage(passage_id), "link")
    :deleted_passage(logger_id, departed, arrived) => (deletions(logger_id), "{departed} {arrived}")
    :berth(passage_id, sailor_id) => (crew(passage_id), sailor_id)
    :reference(passage_id, writer_id, sailor_id) => (references(writer_id, sailor_id), passage_id)
  }
}

const accounts = "accounts"

fn passage(id: Str) -> Text { "passage {id}" }

fn deletions(logger_id: Str) -> Text { "deletions by {logger_id}" }

fn crew(passage_id: Str) -> Text { "crew of {passage_id}" }

fn references(writer_id: Str, sailor_id: Str) -> Text {
  "references by {writer_id} for {sailor_id}"
}

// It's 0 until the first decision.
pub fn of(db: State, subject: Subject) -> Int { db.revisions.get(subject.key()) else 0 }

pub fn of_accounts(db: State) -> Int { latest_in(db, accounts) }

pub fn of_passage(db: State, id: Str) -> Int { latest_in(db, passage(id)) }

pub fn of_deletions(db: State, logger_id: Str) -> Int { latest_in(db, deletions(logger_id)) }

pub fn of_crew(db: State, passage_id: Str) -> Int { latest_in(db, crew(passage_id)) }

pub fn of_references(db: State, writer_id: Str, sailor_id: Str) -> Int {
  latest_in(db, references(writer_id, sailor_id))
}

fn latest_in(db: State, series: Str) -> Int {
  claim result >= 0
  claim every name: Text {
    if db.revisions.row((series, name)) is some(it) { it <= result }
  }

  db.revisions.all().under(series).values().max() else 0
}

// Refuses a press that was made before the latest decision about its subject.
pub fn check(db: State, subject: Subject, seen: Seen<Int>) {
  claim succeeds == (of(db, subject) <= seen.value)

  seen.check_unchanged(max(seen.value, of(db, subject)), message: refusal(subject))
}

pub fn count(edit db: State, subject: Subject) {
  claim of(db, subject) > of(old db, subject)
  claim every key, was in (old db).revisions.contents() {
    db.revisions.row(key) is some(now) and now >= was
  }

  db.revisions.put(subject.key(), latest_in(db, subject.key().0) + 1)
}

// Call this for each decision, once the caller is known to be allowed to make it.
pub fn decide(edit db: State, subject: Subject, seen: Seen<Int>) {
  check(db, subject, seen)
  count(edit db, subject)
}

fn refusal(subject: Subject) -> Text {
  what = match subject {
    :account(_) | :deleted_invitation(_) => "Their role, status or invitation has"
    :profile(_) => "Your profile has"
    :appointment(_) => "Their appointment has"
    :passage(_) => "This passage has"
    :link(_) => "This passage is now a delivery's, so it has"
    :deleted_passage(_, _, _) => "Your passage on those dates has"
    :berth(_, _) => "This passage's crew has"
    :reference(_, _, _) => "Your reference for them from this passage has"
  }

  "{what} changed since you saw it. Look again."
}
