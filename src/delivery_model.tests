// Compares the server with a plain model of the rules for deliveries, on what it allows and on what
// it then shows. Every level here is an appointment, since src/model.tests covers the rest.
import calls { Seen }
import server/scenarios
import ../share/level { Level }
import ./appointments
import ./firm {
  appoint, appoint_as, delete_passage, Hand, hand, let_in, log_passage, mark_as_left,
  signed_in_hand, the_manager, voyage,
}
import ./fleet { Job, plan_job, run_of }
import ./home
import ./main { play }
import ./passage_views
import ./readiness { Standing }
import ./rows { Holder, Voyage }

const names: [Str] = ["Ann", "Bo", "Cy"]

type Seat = Int where 0 <= it <= 2

// A position among the deliveries or among one's places, counted round again if there are fewer.
type Slot = Int where 0 <= it <= 3

// Days of April, chosen so that they touch and overlap in each way, and share departures.
table Run    | port: Str  | bound_for: Str | from: Int | to: Int {
  early      | "Durban"   | "St Helena"    | 1         | 5
  overdue    | "Durban"   | "St Helena"    | 1         | 6
  elsewhere  | "Hout Bay" | "St Helena"    | 1         | 5
  diverted   | "Durban"   | "Rio"          | 1         | 6
  changeover | "Durban"   | "St Helena"    | 5         | 5
  late       | "Durban"   | "St Helena"    | 5         | 9
  apart      | "Durban"   | "St Helena"    | 20        | 22
}

fn Run.voyage(self) -> Voyage {
  dated = run_of("Petrel", "04-{@from.zero_pad(2)}", "04-{@to.zero_pad(2)}")
  Voyage { ..dated, origin: @port, destination: @bound_for }
}

fn Run.needs_asking_after(self, was: Run) -> Bool {
  (@from, @port, @bound_for) != (was.from, was.port, was.bound_for)
}

fn Run.clashes_with(self, other: Run) -> Bool {
  (@from, @to) == (other.from, other.to) or not (@to <= other.from or other.to <= @from)
}

// `rank` is 0 for no level, and 4 for an ocean skipper.
data Spot { rank: Int, seat: Int? = none, is_accepted: Bool = false }

fn rank_of(level: Level?) -> Int { level.map(it => Int(it) + 1) else 0 }

data Trip { job: Job, run: Run, spots: List<Spot>, ended_as: Standing? = none }

data Member { hand: Hand, rank: Int = 0, has_left: Bool = false }

data Model { manager: Hand, members: List<Member>, trips: List<Trip> = [] }

// Which passage is chosen as a delivery's: one that the holder has just logged, one that only names
// them, or that of a delivery which is logged already.
type Choice = own | unconfirmed | taken

// Whoever holds the place answers, gives up and logs, so that most of these can work.
type Act =
  | offer(Seat)
  | offer_and_accept(Seat)
  | accept
  | give_up
  | empty
  | set_level(Level?)
  | remove
  | add(Level?)
  | change(Run)
  | end(by_logging: Bool)
  | link(Choice)
  | restore

type Step =
  | plan(Run)
  | on_first(Slot, Act)
  | on_last(Slot, Act)
  | on_any(Slot, Slot, Act)
  | restore_closed(Slot)
  | delete_passage
  | appoint(Seat, Level?)
  | leave_or_return(Seat)

fn Trip.has_accepted(self, seat: Int) -> Bool {
  @spots.any(it => it.seat == seat and it.is_accepted)
}

fn Model.is_free(self, seat: Int, run: Run, apart_from: Job) -> Bool {
  not @trips.any(it => {
    it.job.id != apart_from.id
      and it.ended_as is none
      and it.has_accepted(seat)
      and it.run.clashes_with(run)
  })
}

fn Model.is_fit(self, seat: Int, spot: Spot) -> Bool {
  not @members[seat].has_left and @members[seat].rank >= spot.rank
}

fn Model.is_eligible(self, seat: Int, trip: Trip, at: Int) -> Bool {
  @is_fit(seat, trip.spots[at])
    and (trip.spots[..at] + trip.spots[at + 1..]).all(it => it.seat != seat)
    and @is_free(seat, trip.run, trip.job)
}

fn Model.standing(self, trip: Trip) -> Standing {
  if trip.ended_as is some(ending) { return ending }
  accepted = trip.spots.filter(it => it.is_accepted)
  if accepted.any(it => it.seat is some(seat) and not @is_fit(seat, it)) { return :at_risk }
  if accepted.size == trip.spots.size { :ready } else { :needs_crew }
}

fn Model.is_crew_free(self, trip: Trip, run: Run) -> Bool {
  [0, 1, 2].all(seat => not trip.has_accepted(seat) or @is_free(seat, run, trip.job))
}

fn Model.allows(self, trip: Trip, at: Int, act: Act) -> Bool {
  spot = trip.spots[at]
  (trip.ended_as is none or act is :restore) and match act {
    :offer(seat) | :offer_and_accept(seat) => spot.seat is none and @is_eligible(seat, trip, at)
    :accept => spot.seat is some(seat) and not spot.is_accepted and @is_eligible(seat, trip, at)
    :give_up => spot.seat is some(seat) and not @members[seat].has_left
    :empty | :end(false) => true
    :set_level(level) => spot.seat is none and (at > 0 or rank_of(level) >= 3)
    :remove => spot.seat is none and at > 0
    :add(_) => trip.spots.size < 8
    :change(run) => run.needs_asking_after(trip.run) or @is_crew_free(trip, run)
    :restore => trip.ended_as == :canceled and @is_crew_free(trip, trip.run)
    :link(:unconfirmed | :taken) => false
    :end(true) | :link(:own) =>
      at == 0 and spot.is_accepted and spot.seat is some(seat) and not @members[seat].has_left
  }
}

// Each delivery is logged in a year of its own, so that no passages clash.
fn sailed(index: Int) -> Voyage { voyage("{1950 + index}-01-01", "{1950 + index}-01-02") }

// Sends the act to the server, and does it in the model too unless the server refuses it.
fn Model.do(edit self, index: Int, at: Int, act: Act) {
  var trip = @trips[index]
  (job, rank) = (copy trip.job, trip.spots[at].rank)
  holder = match trip.spots[at].seat {
    some(seat) if not @members[seat].has_left => copy @members[seat].hand
    else => copy @manager
  }

  match act {
    :offer(seat) => {
      job.offer(at, @members[seat].hand.id)
      trip.spots[at].seat = seat
    }
    :offer_and_accept(seat) => {
      job.book(at, @members[seat].hand)
      trip.spots[at] = Spot { rank, seat, is_accepted: true }
    }
    :accept => {
      job.accept(at, holder)
      trip.spots[at].is_accepted = true
    }
    :give_up | :empty => {
      if act is :empty { job.empty(at) } else { job.give_up(at, holder) }
      trip.spots[at] = Spot { rank }
    }
    :set_level(level) => {
      job.set_level(at, level)
      trip.spots[at].rank = rank_of(level)
    }
    :remove => {
      job.remove_place(at)
      _ = trip.spots.remove(at)
    }
    :add(level) => {
      job.add_place(level)
      trip.spots.push(Spot { rank: rank_of(level) })
    }
    :change(run) => {
      job.change(run.voyage())
      if run.needs_asking_after(trip.run) {
        for edit spot in trip.spots { spot.is_accepted = false }
      }

      trip.run = run
    }
    :end(false) => {
      job.cancel()
      trip.ended_as = :canceled
    }
    :restore => {
      job.restore()
      trip.ended_as = none
    }
    :link(choice) => {
      @link(index, holder, choice)
      trip.ended_as = :logged
    }
    :end(true) => {
      job.log(holder, sailed(index))
      trip.ended_as = :logged
      named = holder.client.send(Server.passage_views.one(job.card().passage_id else "")).crew
      aboard = [0, 1, 2].filter(seat => trip.has_accepted(seat) and not @members[seat].has_left)
      expect named.map(it => it.sailor.name).sorted() == aboard.map(seat => Text(names[seat]))
    }
  }

  @trips[index] = trip
}

fn Model.link(self, index: Int, holder: Hand, choice: Choice) {
  job = @trips[index].job
  if choice is :taken and @trips.first_where(it => it.ended_as == :logged) is some(other) {
    return job.link(holder, other.job.card().passage_id else panic("it has no link"))
  }

  logger = if choice is :own { copy holder } else { copy @manager }
  id = log_passage(logger, [holder], sailed(index))
  job.link(holder, id) catch refusal {
    delete_passage(logger, id)
    fail refusal
  }
}

fn Model.attempt(edit self, slot: Int, place: Slot, act: Act) {
  index = slot % @trips.size
  at = place % @trips[index].spots.size

  // A refusal has to give a reason, which a broken rule or a panic wouldn't.
  if @allows(@trips[index], at, act) {
    expect @do(index, at, act) succeeds
  } else {
    expect @do(index, at, act) fails e and e.kind is :forbidden | :invalid
  }
}

fn Model.appoint(edit self, seat: Int, level: Level?) {
  member = copy @members[seat]
  if member.has_left and level is not none { return }
  choices = @manager.client.send(Server.appointments.decision(member.hand.id)).choices
  held = @trips.filter(it => it.ended_as is none).flat_map(it => it.spots)
  expect choices[rank_of(level)].endangered.size == held.count(
    it => it.seat == seat and it.is_accepted and rank_of(level) < it.rank <= member.rank
  )
  appoint_as(@manager, member.hand.id, level)
  @members[seat].rank = rank_of(level)
}

// The skipper of the first logged delivery deletes its passage, if they're still in the firm.
fn Model.delete_passage(edit self) {
  index = @trips.find_where(it => it.ended_as == :logged) else return
  skipper = copy @members[@trips[index].spots[0].seat else panic("its skipper logged it")]
  if skipper.has_left { return }
  passage_id = @trips[index].job.card().passage_id else panic("it has no link")
  delete_passage(skipper.hand, passage_id)
  @trips[index].ended_as = :canceled
}

fn Model.take_step(edit self, step: Step) {
  match step {
    :plan(run) => {
      job = plan_job(@manager, run.voyage(), [:coastal_skipper, none])
      @trips.push(Trip { job, run, spots: [Spot { rank: 3 }, Spot { rank: 0 }] })
    }
    :on_first(place, act) =>
      @attempt(@trips.find_where(it => it.ended_as is none) else 0, place, act)
    :on_last(place, act) => @attempt(@trips.size - 1, place, act)
    :on_any(slot, place, act) => @attempt(slot, place, act)
    :restore_closed(slot) => {
      var closed = List<Int>()
      for index, trip in @trips {
        if trip.ended_as is not none { closed.push(index) }
      }

      if not closed.is_empty() { @attempt(closed[slot % closed.size], 0, :restore) }
    }
    :delete_passage => @delete_passage()
    :appoint(seat, level) => @appoint(seat, level)
    :leave_or_return(seat) => {
      edit member = @members[seat]
      member.has_left = not member.has_left
      if member.has_left {
        mark_as_left(@manager, member.hand.id)
      } else {
        let_in(@manager, member.hand.id)
        member.hand = signed_in_hand(names[seat])
      }
    }
  }

  // No offer outlasts its delivery, or its sailor's time in the firm.
  for edit trip in @trips {
    for edit spot in trip.spots {
      seat = spot.seat else continue
      if not spot.is_accepted and (trip.ended_as is not none or @members[seat].has_left) {
        spot.seat = none
      }
    }
  }
}

fn Model.holder(self, spot: Spot) -> Holder {
  id = @members[spot.seat else return :nobody].hand.id
  if spot.is_accepted { :accepted(id) } else { :offered(id) }
}

fn Model.expect_same_screens(self) {
  for trip in @trips {
    card = trip.job.card()
    expect (card.standing, card.voyage) == (@standing(trip), trip.run.voyage())
    expect card.places.map(it => (rank_of(it.place.needs), it.place.holder))
      == trip.spots.map(it => (it.rank, @holder(it)))
    if trip.ended_as is none and trip.spots.find_where(it => it.seat is none) is some(at) {
      seats = [0, 1, 2].filter(seat => @is_eligible(seat, trip, at))
      expect trip.job.eligible(at).filter(name => name != "Manager")
        == seats.sorted_by(seat => @members[seat].rank).map(seat => Text(names[seat]))
    }
  }

  open = @trips.filter(it => it.ended_as is none).sorted_by(it => it.run.from)
  expect @manager.client.send(Server.home.agenda()).at_risk.map(it => it.id)
    == open.filter(it => @standing(it) is :at_risk).map(it => it.job.id)
  if not @members[0].has_left {
    expect @members[0].hand.client.send(Server.home.agenda()).deliveries.map(it => it.id)
      == open.filter(trip => trip.spots.any(it => it.seat == 0)).map(it => it.job.id)
  }
}

// These give the drawn steps something to take apart. The first two deliveries are logged, and the
// third is canceled, with a crew who then accept others at the same time.
const opening: [Step] = [
  :appoint(0, :ocean_skipper),
  :appoint(1, :coastal_skipper),
  :plan(:apart),
  :on_last(0, :offer_and_accept(1)),
  :on_last(0, :end(true)),
  :plan(:apart),
  :on_last(0, :offer_and_accept(1)),
  :on_last(0, :link(:taken)),
  :on_last(0, :link(:unconfirmed)),
  :on_last(0, :link(:own)),
  :plan(:elsewhere),
  :on_last(1, :offer_and_accept(2)),
  :on_last(0, :end(false)),
  :plan(:early),
  :on_last(0, :offer_and_accept(0)),
  :on_last(1, :offer_and_accept(2)),
  :plan(:late),
  :on_last(0, :offer_and_accept(0)),
  :on_last(1, :offer(1)),
  :plan(:overdue),
  :on_last(0, :offer(1)),
]

test "deliveries allow, refuse and show just what a plain model does" (steps: [Step; 40])
    with scenarios {
  set_time_limit(5m)
  play(() => {
    var model = Model {
      manager: the_manager(),
      members: names.map(it => Member { hand: hand(it) }),
    }

    for step in opening + steps {
      model.take_step(step)
      model.expect_same_screens()
    }
  })
}
