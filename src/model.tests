// The proofs say what the server never does, and one that refused everything would pass them. So
// this compares it with a plain model of NOTES.md, on what it allows and on what it then shows.
import calls { Edit, Seen }
import server/scenarios
import ../share/level { Level, reaches }
import ./crew
import ./firm {
  add_shipmate, appoint, appoint_as, come_off, confirm, correct_passage, delete_passage, Hand, hand,
  log_passage, remove_shipmate, the_manager, vouch, voyage, withdraw,
}
import ./main { play }
import ./passage_views
import ./rating { deserves, Evidence, Vouch }
import ./rows { Voyage }

// Seat 0 is the manager's.
type Seat = Int where 0 <= it <= 3

// A passage's place in the model's list, counted round again if there are fewer.
type Slot = Int where 0 <= it <= 2

// Days of January 2026, chosen so that they touch and overlap in each way.
table Dates  | from: Int | to: Int {
  early      | 1         | 5
  late       | 5         | 9
  across     | 4         | 6
  changeover | 5         | 5
  apart      | 20        | 22
}

fn Dates.voyage(self) -> Voyage {
  voyage("2026-01-{@from.zero_pad(2)}", "2026-01-{@to.zero_pad(2)}", miles: 100 * @from + @to)
}

fn Dates.clashes_with(self, other: Dates) -> Bool {
  self == other or not (@to <= other.from or other.to <= @from)
}

type Act =
  | confirm
  | leave(had_confirmed: Bool)  // as their screen showed it, which may be out of date
  | name(Seat)
  | unname(Seat)
  | correct(Dates)
  | delete
  | toggle_reference(Seat, Level)

type Step = log(Seat, Dates) | act(Seat, Slot, Act) | appoint(Seat, Level?)

data Written { id: Text, writer: Int, sailor: Int, level: Level }

// `crew` says whether each seat that's named has confirmed.
data Trip {
  id: Text,
  logger: Int,
  dates: Dates,
  crew: Map<Int, Bool>,
  references: List<Written> = [],
}

data Model { hands: List<Hand>, appointments: Map<Text, Level> = Map(), trips: List<Trip> = [] }

fn Trip.has_confirmed(self, seat: Int) -> Bool { @crew.get(seat) == true }

fn Trip.reference(self, writer: Int, sailor: Int) -> Written? {
  @references.first_where(it => it.writer == writer and it.sailor == sailor)
}

fn Model.level(self, seat: Int) -> Level? {
  vouches = @trips.flat_map(trip => trip.references.map(it => Vouch {
    id: it.id,
    writer_id: "{it.writer}",
    sailor_id: "{it.sailor}",
    level: it.level,
  }))

  Level.all.last_where(
    level => deserves(Evidence { appointments: @appointments, vouches }, "{seat}", level, [])
  )
}

fn Model.is_free(self, seat: Int, dates: Dates, apart_from: Str = "") -> Bool {
  not @trips.any(
    it => it.id != apart_from and it.has_confirmed(seat) and it.dates.clashes_with(dates)
  )
}

fn Model.allows(self, seat: Int, trip: Trip, act: Act) -> Bool {
  is_own_alone = trip.logger == seat
    and trip.crew.all((other, has_confirmed) => other == seat or not has_confirmed)
  match act {
    :confirm => trip.crew.get(seat) == false and @is_free(seat, trip.dates)
    :leave(had_confirmed) => trip.crew.has(seat)
      and (had_confirmed or not trip.has_confirmed(seat))
      and trip.logger != seat
      and not trip.references.any(it => it.writer == seat or it.sailor == seat)
    :name(_) => trip.has_confirmed(seat)
    :unname(other) => trip.has_confirmed(seat) and not trip.has_confirmed(other)
    :correct(dates) => (seat == 0 or is_own_alone)
      and trip.crew.all(
        (other, has_confirmed) => not has_confirmed or @is_free(other, dates, apart_from: trip.id)
      )
    :delete => is_own_alone
    :toggle_reference(other, level) => trip.reference(seat, other) is not none
      or (other != seat
        and trip.has_confirmed(seat)
        and trip.has_confirmed(other)
        and reaches(@level(seat), level))
  }
}

// Sends the act to the server, and does it in the model too unless the server refuses it.
fn Model.do(edit self, seat: Int, at: Int, act: Act) {
  (me, id, dates) = (copy @hands[seat], copy @trips[at].id, @trips[at].dates)
  match act {
    :confirm => {
      confirm(me, id)
      @trips[at].crew[seat] = true
    }
    :leave(had_confirmed) => {
      come_off(me, id, had_confirmed: had_confirmed)
      _ = @trips[at].crew.swap_remove(seat)
    }
    :name(other) => {
      add_shipmate(me, id, @hands[other].id)
      if not @trips[at].crew.has(other) { @trips[at].crew[other] = false }
    }
    :unname(other) => {
      remove_shipmate(me, id, @hands[other].id)
      _ = @trips[at].crew.swap_remove(other)
    }
    :correct(new_dates) => {
      _ = correct_passage(me, id, Edit.of(dates.voyage(), new_dates.voyage()))
      @trips[at].dates = new_dates
    }
    :delete => {
      delete_passage(me, id)
      _ = @trips.remove(at)
    }
    :toggle_reference(other, level) => if @trips[at].reference(seat, other) is some(written) {
      withdraw(me, written.id)
      @trips[at].references.retain(it => it.id != written.id)
    } else {
      new_id = vouch(me, @hands[other], id, level)
      @trips[at].references.push(Written { id: new_id, writer: seat, sailor: other, level })
    }
  }
}

// Whoever logs a passage here names everyone.
fn Model.log(edit self, seat: Int, dates: Dates) {
  id = log_passage(@hands[seat], @hands, dates.voyage())
  @trips.push(Trip {
    id,
    logger: seat,
    dates,
    crew: Map.of([0, 1, 2, 3], other => (other, other == seat)),
  })
}

fn Model.appoint(edit self, seat: Int, level: Level?) {
  appoint_as(@hands[0], @hands[seat].id, level)
  if level is some(given) {
    @appointments["{seat}"] = given
  } else {
    _ = @appointments.swap_remove("{seat}")
  }
}

fn Model.take_step(edit self, step: Step) {
  match step {
    :log(seat, dates) => expect_outcome(@is_free(seat, dates), () => @log(seat, dates))
    :appoint(seat, level) => expect_outcome(seat != 0, () => @appoint(seat, level))
    :act(seat, slot, act) => if not @trips.is_empty() {
      at = slot % @trips.size
      expect_outcome(@allows(seat, @trips[at], act), () => @do(seat, at, act))
    }
  }
}

// A refusal has to give a reason, which a broken rule or a panic wouldn't.
fn expect_outcome(is_allowed: Bool, attempt: fn() fails calls.CallError) {
  if is_allowed {
    expect attempt() succeeds
  } else {
    expect attempt() fails e and e.kind is :forbidden | :invalid
  }
}

fn Model.expect_same_screens(self) {
  (client, crew_list) = (copy @hands[1].client, @hands[1].client.send(Server.crew.list()))
  for seat, sailor in @hands {
    sailed = @trips.filter(it => it.has_confirmed(seat))
    row = crew_list.first_where(it => it.id == sailor.id) else panic("not on the crew list")
    expect (row.level, row.passages, row.miles)
      == (@level(seat), sailed.size, sailed.sum(it => it.dates.voyage().miles))
  }

  expect client.send(Server.passage_views.list()).size == @trips.size
  for trip in @trips {
    shown = client.send(Server.passage_views.one(trip.id))
    expect shown.voyage == trip.dates.voyage()
    expect Set.of(shown.crew.map(it => (it.sailor.id, it.is_confirmed)))
      == Set.of(trip.crew.map((seat, has_confirmed) => (@hands[seat].id, has_confirmed)))
    expect shown.references.map(it => (it.id, it.level)).reversed()
      == trip.references.map(it => (it.id, it.level))
  }
}

// These give the drawn steps something to take apart.
const opening: [Step] = [
  :appoint(1, :ocean_skipper),
  :appoint(2, :coastal_skipper),
  :log(1, :early),
  :act(2, 0, :confirm),
  :act(3, 0, :confirm),
  :act(3, 0, :leave(false)),
  :act(1, 0, :toggle_reference(3, :ocean_skipper)),
  :act(2, 0, :toggle_reference(3, :watch_leader)),
  :log(2, :late),
]

test "the server allows, refuses and shows just what a plain model does" (steps: [Step; 40])
    with scenarios {
  set_time_limit(5m)
  play(() => {
    var model = Model { hands: [the_manager(), hand("Ann"), hand("Bo"), hand("Cy")] }
    for step in opening + steps {
      model.take_step(step)
      model.expect_same_screens()
    }
  })
}
