// What the scenes share: the people of a firm, and the calls that they make.
import calls { Edit, Seen }
import time
import server/scenarios { anonymous, checkpoint, TestClient }
import ../share/level { Level }
import ./account { code_mailed_to, joined, signed_in }
import ./appointments
import ./crew
import ./passage_views
import ./passages
import ./people
import ./references { Words }
import ./reset
import ./roles { Role }
import ./rows { Profile, Voyage }

// What a screen that has seen every decision would send, for a test that isn't about late presses.
pub fn up_to_date() -> Seen<Int> { Seen.of(1_000_000) }

// ## People

// Someone who is signed in.
pub data Hand { client: TestClient, id: Text }

fn hand_of(client: TestClient) -> Hand { Hand { id: client.send(Server.account.me()).id, client } }

pub fn signed_in_hand(name: Str) -> Hand { hand_of(signed_in(name)) }

// This signs the manager in afresh, as `hand` and `appoint` do. They keep only 20 sessions, so a
// long story holds on to one, and uses `appoint_as`.
pub fn the_manager() -> Hand { signed_in_hand("manager") }

// Someone who has accepted an invitation, and been appointed if there's a level.
pub fn hand(name: Str, level: Level? = none, role: Role = :sailor) -> Hand {
  invite(the_manager(), name, "{name.lower_ascii()}@example.com", role).accept()
  sailor = signed_in_hand(name)
  if level is not none { appoint(sailor, level) }
  sailor
}

// Someone who has joined by themselves, and is waiting to be let in.
pub fn newcomer(name: Str) -> Hand { hand_of(joined(name)) }

// Someone who can't sign in until they accept, by the code that was mailed to them.
pub data Invitee { id: Text, code: Text }

pub fn invite(manager: Hand, name: Str, email: Str, role: Role = :sailor) -> Invitee {
  since = checkpoint()
  id = manager.client.send(Server.people.invite(up_to_date(), name, email, role))
  Invitee { id, code: code_mailed_to(email, since) }
}

pub fn Invitee.accept(self) {
  anonymous().send(Server.reset.set_password(@code, "a-password"))
}

pub fn delete_invitation(manager: Hand, id: Str) {
  manager.client.send(Server.people.withdraw(id, up_to_date()))
}

pub fn let_in(manager: Hand, id: Str) {
  manager.client.send(Server.people.let_in(id, up_to_date()))
}

pub fn mark_as_left(manager: Hand, id: Str) {
  manager.client.send(Server.people.shut_out(id, up_to_date()))
}

// It's the same call, which turns away someone who was never let in.
pub fn turn_away(manager: Hand, id: Str) { mark_as_left(manager, id) }

pub fn set_role(manager: Hand, id: Str, role: Role) {
  manager.client.send(Server.people.set_role(id, up_to_date(), role))
}

pub fn set_profile(owner: Hand, profile: Profile) {
  was = owner.client.send(Server.account.me()).profile
  _ = owner.client.send(Server.account.edit_profile(up_to_date(), Edit.of(was, profile)))
}

// ## Levels

pub fn appoint(sailor: Hand, level: Level?, reason: Str = "") {
  appoint_as(the_manager(), sailor.id, level, reason)
}

pub fn appoint_as(manager: Hand, sailor_id: Str, level: Level?, reason: Str = "") {
  shown = manager.client.send(Server.appointments.decision(sailor_id))
  manager.client.send(Server.appointments.set(Seen.of(shown), level, reason))
}

pub fn level_of(sailor: Hand) -> Level? {
  sailor.client.send(Server.crew.list()).first_where(row => row.id == sailor.id)?.level
}

// ## Passages

pub fn voyage(departed: Str, arrived: Str, miles: Int = 800) -> Voyage {
  Voyage {
    yacht: "Petrel",
    origin: "Cape Town",
    destination: "Durban",
    departed: day(departed),
    arrived: day(arrived),
    miles,
  }
}

pub fn day(text: Str) -> time.Date { time.Date.parse(text) else panic("{text} isn't a date") }

pub fn log_passage(logger: Hand, shipmates: [Hand], details: Voyage) -> Text {
  log_naming(logger, shipmates.map(it => it.id), details)
}

// For shipmates who can't sign in, such as invitees.
pub fn log_naming(logger: Hand, shipmate_ids: List<Text>, details: Voyage) -> Text {
  logger.client.send(Server.passages.log(up_to_date(), details, shipmate_ids))
}

pub fn confirm(sailor: Hand, passage_id: Str) {
  seen = Seen.of(sailor.client.send(Server.passage_views.one(passage_id)).voyage)
  sailor.client.send(Server.passages.confirm(passage_id, seen, up_to_date()))
}

// The sailor's "I wasn't aboard".
pub fn come_off(sailor: Hand, passage_id: Str, had_confirmed: Bool = true) {
  sailor.client.send(Server.passages.leave(passage_id, up_to_date(), had_confirmed))
}

pub fn add_shipmate(actor: Hand, passage_id: Str, sailor_id: Str) {
  actor.client.send(Server.passages.add_shipmate(passage_id, up_to_date(), sailor_id))
}

pub fn remove_shipmate(actor: Hand, passage_id: Str, sailor_id: Str) {
  actor.client.send(Server.passages.remove_shipmate(passage_id, up_to_date(), sailor_id))
}

pub fn correct_passage(actor: Hand, id: Str, change: Edit<Voyage>) -> Voyage {
  actor.client.send(Server.passages.correct(id, up_to_date(), change))
}

pub fn delete_passage(actor: Hand, id: Str) {
  actor.client.send(Server.passages.delete(id, up_to_date()))
}

// The first of the crew logs the passage, and the rest confirm it.
pub fn sail_on(crew: [Hand], details: Voyage) -> Text {
  id = log_passage(crew[0], crew[1..], details)
  for shipmate in crew[1..] { confirm(shipmate, id) }
  id
}

// The same, for a passage of 800 miles in a month of 2026.
pub fn sail(crew: [Hand], month: Int = 1) -> Text {
  prefix = "2026-{month.zero_pad(2)}"
  sail_on(crew, voyage("{prefix}-04", "{prefix}-20"))
}

pub fn miles_of(sailor: Hand) -> Int? {
  sailor.client.send(Server.crew.list()).first_where(row => row.id == sailor.id)?.miles
}

// ## References

pub fn vouch(
  writer: Hand,
  sailor: Hand,
  passage_id: Str,
  level: Level,
  remarks: Str = "Sound",
) -> Text {
  writer.client.send(
    Server.references.write(passage_id, sailor.id, up_to_date(), Words { remarks }, level)
  )
}

pub fn reword(writer: Hand, id: Str, change: Edit<Words>) -> Words {
  writer.client.send(Server.references.reword(id, up_to_date(), change))
}

pub fn withdraw(writer: Hand, id: Str) {
  seen = Seen.of(writer.client.send(Server.references.withdrawal(id)))
  writer.client.send(Server.references.withdraw(seen))
}
