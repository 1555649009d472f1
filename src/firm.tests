// What the scenes share: the people of a firm, and the calls that they make.
import calls { Seen }
import time
import server/scenarios { TestClient }
import ../share/level { Level }
import ./account { signed_in }
import ./appointments { Decision }
import ./crew
import ./passage_views
import ./passages
import ./people { invited }
import ./references { Words }
import ./rows { Voyage }

pub data Hand { client: TestClient, id: Text }

// What a screen that has seen every decision would send, for a test that isn't about late presses.
pub fn up_to_date() -> Seen<Int> { Seen.of(1_000_000) }

pub fn the_manager() -> Hand { signed_in_hand("manager") }

pub fn signed_in_hand(name: Str) -> Hand {
  client = signed_in(name)
  Hand { id: client.send(Server.account.me()).id, client }
}

// Someone who has been invited, and appointed if there's a level.
pub fn hand(name: Str, level: Level? = none) -> Hand {
  (client, id) = invited(name)
  newcomer = Hand { client, id }
  if level is not none { appoint(newcomer, level) }
  newcomer
}

// This signs the manager in afresh. They keep only 20 sessions, so a long story uses `appoint_as`.
pub fn appoint(sailor: Hand, level: Level?, reason: Str = "") {
  appoint_as(signed_in("manager"), sailor, level, reason)
}

pub fn appoint_as(manager: TestClient, sailor: Hand, level: Level?, reason: Str = "") {
  shown = manager.send(Server.appointments.decision(sailor.id))
  decision = Decision { ..shown, revision: up_to_date().value }
  manager.send(Server.appointments.set(Seen.of(decision), level, reason))
}

pub fn level_of(sailor: Hand) -> Level? {
  sailor.client.send(Server.crew.list()).first_where(row => row.id == sailor.id)?.level
}

pub fn voyage(departed: Str, arrived: Str, miles: Int = 800) -> Voyage {
  Voyage {
    yacht: "Petrel",
    origin: "Cape Town",
    destination: "Durban",
    departed: day(departed),
    arrived: day(arrived),
    miles,
  }
}

pub fn day(text: Str) -> time.Date { time.Date.parse(text) else panic("{text} isn't a date") }

pub fn log_passage(logger: Hand, shipmates: [Hand], details: Voyage) -> Text {
  logger.client.send(Server.passages.log(up_to_date(), details, shipmates.map(it => it.id)))
}

pub fn confirm(sailor: Hand, passage_id: Str) {
  seen = Seen.of(sailor.client.send(Server.passage_views.one(passage_id)).voyage)
  sailor.client.send(Server.passages.confirm(passage_id, seen, up_to_date()))
}

pub fn add_shipmate(actor: Hand, passage_id: Str, sailor_id: Str) {
  actor.client.send(Server.passages.add_shipmate(passage_id, up_to_date(), sailor_id))
}

pub fn delete_passage(actor: Hand, id: Str) {
  actor.client.send(Server.passages.delete(id, up_to_date()))
}

// Logs a passage of 800 miles in a month of 2026, which the whole crew confirms.
pub fn sail(crew: [Hand], month: Int = 1) -> Text {
  prefix = "2026-{month.zero_pad(2)}"
  id = log_passage(crew[0], crew[1..], voyage("{prefix}-04", "{prefix}-20"))
  for shipmate in crew[1..] { confirm(shipmate, id) }
  id
}

pub fn vouch(
  writer: Hand,
  sailor: Hand,
  passage_id: Str,
  level: Level,
  remarks: Str = "Sound",
) -> Text {
  writer.client.send(
    Server.references.write(passage_id, sailor.id, up_to_date(), Words { remarks }, level)
  )
}

pub fn withdraw(writer: Hand, id: Str) {
  seen = Seen.of(writer.client.send(Server.references.withdrawal(id)))
  writer.client.send(Server.references.withdraw(seen))
}
