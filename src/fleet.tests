// What the scenes about deliveries share.
import ../share/level { Level }
import ./deliveries { Plan }
import ./delivery_views { DeliveryCard }
import ./firm { Hand, voyage }
import ./rows { Voyage }

// Cape Town to St Helena, between two days of 2027 that are written as in "03-10".
pub fn run_of(yacht: Str, departs: Str, arrives: Str) -> Voyage {
  dated = voyage("2027-{departs}", "2027-{arrives}", miles: 1_700)
  Voyage { ..dated, yacht, destination: "St Helena" }
}

pub fn petrel() -> Voyage { run_of("Petrel", "03-10", "03-24") }

// A delivery, and the manager who planned it.
pub data Job { manager: Hand, id: Text }

pub fn plan_job(manager: Hand, details: Voyage, places: List<Level?> = [:coastal_skipper]) -> Job {
  Job { manager, id: manager.client.send(Server.deliveries.plan(Plan { voyage: details, places })) }
}

pub fn Job.card(self) -> DeliveryCard { @manager.client.send(Server.delivery_views.one(@id)) }

pub fn listed_yachts(reader: Hand) -> List<Text> {
  reader.client.send(Server.delivery_views.list()).map(it => it.voyage.yacht)
}
