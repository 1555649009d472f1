// What the scenes share: the people of a firm, and the calls that they make.
import calls { Seen }
import server/scenarios { TestClient }
import ../share/level { Level }
import ./account { signed_in }
import ./appointments
import ./crew
import ./people { invited }

pub data Hand { client: TestClient, id: Text }

pub fn the_manager() -> Hand {
  client = signed_in("manager")
  Hand { id: client.send(Server.account.me()).id, client }
}

// Someone who has been invited, and appointed if there's a level.
pub fn hand(name: Str, level: Level? = none) -> Hand {
  (client, id) = invited(name)
  newcomer = Hand { client, id }
  if level is not none { appoint(newcomer, level) }
  newcomer
}

pub fn appoint(sailor: Hand, level: Level?, reason: Str = "") {
  manager = signed_in("manager")
  decision = manager.send(Server.appointments.decision(sailor.id))
  manager.send(Server.appointments.set(Seen.of(decision), level, reason))
}

pub fn level_of(sailor: Hand) -> Level? {
  sailor.client.send(Server.crew.list()).first_where(row => row.id == sailor.id)?.level
}
