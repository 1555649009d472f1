// What the scenes about deliveries share.
import calls { Edit, Seen }
import ../share/level { Level }
import ./arrivals
import ./crewing { Terms }
import ./deliveries { Plan }
import ./delivery_views { DeliveryCard }
import ./firm { Hand, voyage }
import ./passage_views
import ./readiness { Standing }
import ./rows { Holder, Place, Voyage }
import ./sample { Firm }
import ./sea_time { Sailed }

// Cape Town to St Helena, between two days of 2027 that are written as in "03-10".
pub fn run_of(yacht: Str, departs: Str, arrives: Str) -> Voyage {
  dated = voyage("2027-{departs}", "2027-{arrives}", miles: 1_700)
  Voyage { ..dated, yacht, destination: "St Helena" }
}

pub fn petrel() -> Voyage { run_of("Petrel", "03-10", "03-24") }

// A delivery, and the manager who planned it.
pub data Job { manager: Hand, id: Text }

pub fn plan_job(manager: Hand, details: Voyage, places: List<Level?> = [:coastal_skipper]) -> Job {
  Job { manager, id: manager.client.send(Server.deliveries.plan(Plan { voyage: details, places })) }
}

pub fn Job.card(self) -> DeliveryCard { @manager.client.send(Server.delivery_views.one(@id)) }

pub fn Job.standing(self) -> Standing { @card().standing }

pub fn Job.place(self, at: Int) -> Seen<Place> { Seen.of(@card().places[at].place) }

pub fn Job.holders(self) -> List<Holder> { @card().places.map(it => it.place.holder) }

pub fn Job.terms(self, at: Int) -> Seen<Terms> {
  card = @card()
  Seen.of(Terms { voyage: card.voyage, revision: card.revision, place: card.places[at].place })
}

// Their first names.
pub fn Job.eligible(self, at: Int) -> List<Text> {
  found = @manager.client.send(Server.crewing.eligible(@id, @place(at).value.id))
  found.map(it => Text(it.name.cut(' ').0))
}

pub fn Job.offer(self, at: Int, sailor_id: Str) {
  @manager.client.send(Server.crewing.offer(@id, @place(at), sailor_id))
}

pub fn Job.accept(self, at: Int, sailor: Hand) {
  sailor.client.send(Server.crewing.accept(@id, @terms(at)))
}

pub fn Job.book(self, at: Int, sailor: Hand) {
  @offer(at, sailor.id)
  @accept(at, sailor)
}

pub fn Job.give_up(self, at: Int, sailor: Hand) {
  sailor.client.send(Server.crewing.give_up(@id, @place(at)))
}

pub fn Job.empty(self, at: Int) { @manager.client.send(Server.crewing.empty(@id, @place(at))) }

pub fn Job.change(self, details: Voyage) {
  _ = @manager.client.send(
    Server.deliveries.change(@id, @revision(), Edit.of(@card().voyage, details))
  )
}

pub fn Job.revision(self) -> Seen<Int> { Seen.of(@card().revision) }

pub fn Job.cancel(self) {
  @manager.client.send(Server.deliveries.cancel(@id, @revision()))
}

pub fn Job.restore(self) {
  @manager.client.send(Server.deliveries.restore(@id, @revision()))
}

pub fn Job.add_place(self, needs: Level?) {
  @manager.client.send(Server.deliveries.add_place(@id, needs))
}

pub fn Job.set_level(self, at: Int, needs: Level?) {
  @manager.client.send(Server.deliveries.set_level(@id, @place(at), needs))
}

pub fn Job.remove_place(self, at: Int) {
  @manager.client.send(Server.deliveries.remove_place(@id, @place(at)))
}

pub fn Job.log(self, skipper: Hand, details: Voyage) {
  _ = skipper.client.send(Server.arrivals.log(@id, @revision(), Edit.of(@card().voyage, details)))
}

pub fn Job.linking(self, passage_id: Str) -> calls.ExportCall<()> {
  voyage = @manager.client.send(Server.passage_views.one(passage_id)).voyage
  Server.arrivals.link(@id, @revision(), Seen.of(Sailed { id: passage_id, voyage }))
}

pub fn Job.link(self, skipper: Hand, passage_id: Str) { skipper.client.send(@linking(passage_id)) }

// A day trip on 1 March, which its skipper can log at once.
pub fn skippered(manager: Hand, skipper: Hand) -> Job {
  job = plan_job(manager, run_of("Petrel", "03-01", "03-01"))
  job.book(0, skipper)
  job
}

// Anika, Lerato and Zanele have accepted places for an ocean skipper, a watch leader and anyone.
pub fn crewed_petrel(firm: Firm) -> Job {
  job = plan_job(firm.manager, petrel(), [:ocean_skipper, :watch_leader, none])
  job.book(0, firm.anika)
  job.book(1, firm.lerato)
  job.book(2, firm.zanele)
  job
}

pub fn listed_yachts(reader: Hand) -> List<Text> {
  reader.client.send(Server.delivery_views.list()).map(it => it.voyage.yacht)
}
