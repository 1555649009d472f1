// The rows that the server saves. A form shows the message that follows each `where`.
import fields
import time
import ../share/level { Level }
import ../share/places { max_places, suits_skipper }

// ## People

pub type UserName = Text
  where not it.is_blank() and it.char_count() <= 60, "Enter a name of up to 60 characters."

pub type HomePort = Text where it.char_count() <= 60, "Keep the home port to 60 characters."
pub type About = Text where it.char_count() <= 500, "Keep this to 500 characters."

// What people say about themselves.
pub data Profile { name: UserName, home_port: HomePort = "", about: About = "" }

// Whoever joins is `waiting` until a manager lets them in or turns them away.
pub table Status | label: Str    | is_listed: Bool {
  waiting        | "Waiting"     | false
  turned_away    | "Turned away" | false
  active         | "Active"      | true
  left           | "Has left"    | true
}

pub data Person { profile: Profile, status: Status }

pub fn Person.new(name: UserName, status: Status) -> Person {
  Person { profile: Profile { name }, status }
}

// ## Levels

pub type Reason = Text where it.char_count() <= 200, "Keep the reason to 200 characters."

pub data Appointment { level: Level, reason: Reason, manager_id: Text, made_at: Moment }

pub data LevelChange { sailor_id: Text, from: Level?, to: Level? }

// ## Passages

pub type Yacht = Text
  where not it.is_blank() and it.char_count() <= 60,
    "Enter the yacht's name, in up to 60 characters."

pub type Port = Text
  where not it.is_blank() and it.char_count() <= 60, "Enter a port, in up to 60 characters."

pub type Miles = Int where 1 <= it <= 30_000, "Enter the distance, from 1 to 30,000 miles."

// The limit of a year catches a mistyped date, which would clash with the sailor's other passages.
pub data Voyage {
  yacht: Yacht,
  origin: Port,
  destination: Port,
  departed: time.Date,
  arrived: time.Date,
  miles: Miles,
}
  where departed <= arrived, "A passage can't arrive before it leaves.",
    arrived.day_number() - departed.day_number() <= 366, "A passage can't last more than a year."

pub Voyage is fields.Fields

// One passage may begin on the day that another ends.
pub fn Voyage.overlaps(self, other: Voyage) -> Bool {
  claim result != (@is_over_before(other) or other.is_over_before(self))

  // However the dates fall, two passages that are at sea on the same night overlap.
  claim every night: time.Date {
    if @is_at_sea(night) and other.is_at_sea(night) { result }
  }

  (@departed < other.arrived and other.departed < @arrived)
    or (@departed == other.departed and @arrived == other.arrived)
}

// Whether they leave from the same port on the same day, for the same destination.
pub fn Voyage.departs_as(self, other: Voyage) -> Bool {
  @departed == other.departed and @origin == other.origin and @destination == other.destination
}

// Two day trips on the same date would each end before the other, so neither counts as first.
pub spec fn Voyage.is_over_before(self, next: Voyage) -> Bool {
  @arrived <= next.departed and @departed < next.arrived
}

spec fn Voyage.is_at_sea(self, night: time.Date) -> Bool { @departed <= night < @arrived }

pub data Passage { voyage: Voyage, logger_id: Text }

// A sailor's place on a passage. A shipmate names them, and they confirm it.
pub data Berth { is_confirmed: Bool }

// ## Deliveries

// Each case but the first has a sailor's id.
pub type Holder = nobody | offered(Text) | accepted(Text)

pub fn Holder.sailor_id(self) -> Text? {
  match self {
    :nobody => none
    :offered(id) | :accepted(id) => id
  }
}

// `revision` counts its changes, so that a late request is stopped even if it has changed back.
pub data Place { key id: Text, needs: Level?, holder: Holder = :nobody, revision: Int = 0 }

pub fn Place.held_by(self, holder: Holder) -> Place {
  Place { ..self, holder, revision: @revision + 1 }
}

pub type Stage = open | logged(passage_id: Text) | canceled

// The first place is the skipper's. `revision` counts the changes to `voyage`, and each restoring.
pub data Delivery { voyage: Voyage, places: List<Place>, stage: Stage = :open, revision: Int = 0 }
  where 1 <= places.size <= max_places and suits_skipper(places[0].needs)

// It keeps those who had accepted, and its offers end.
pub fn Delivery.closed(self, stage: Stage) -> Delivery {
  places = @places.map(it => if it.holder is :offered(_) { it.held_by(:nobody) } else { it })
  Delivery { ..self, places, stage }
}

pub fn Delivery.accepted_ids(self) -> List<Text> {
  claim every id: Text { result.has(id) == @is_accepted_by(id) }

  @places.filter_map(place => if place.holder is :accepted(id) { some(copy id) } else { none })
}

pub spec fn Delivery.is_held_by(self, sailor_id: Text) -> Bool {
  any place in @places { place.holder.sailor_id() == sailor_id }
}

pub fn Delivery.is_accepted_by(self, sailor_id: Str) -> Bool {
  claim result == any place in @places { place.holder == :accepted(sailor_id) }

  @places.any(place => place.holder is :accepted(id) and id == sailor_id)
}

// ## References

pub type Remarks = Text
  where not it.is_blank() and it.char_count() <= 1_000,
    "Say what you saw, in up to 1,000 characters."

// What the writer says to the sailor alone. It's kept in a table of its own.
pub type Advice = Text where it.char_count() <= 1_000, "Keep the advice to 1,000 characters."

pub data Reference {
  writer_id: Text,
  sailor_id: Text,
  passage_id: Text,
  level: Level,
  remarks: Remarks,
  written_at: Moment,
  reworded_at: Moment? = none,  // when the remarks last changed
}

// ## The logbook

pub type Deed = appointed(Level) | ended_appointment | vouched(Level) | withdrew(Level)

pub data Entry {
  at: Moment,
  actor_id: Text,
  sailor_id: Text,
  deed: Deed,
  changes: List<LevelChange>,
}

// ## Late presses

pub type Revision = Int where it >= 1
