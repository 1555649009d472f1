// The rows that the server saves. A form shows the message that follows each `where`.
import ../share/level { Level }

// ## People

pub type UserName = Text
  where not it.is_blank() and it.char_count() <= 60, "Enter a name of up to 60 characters."

pub type HomePort = Text where it.char_count() <= 60, "Keep the home port to 60 characters."
pub type About = Text where it.char_count() <= 500, "Keep this to 500 characters."

// What people say about themselves.
pub data Profile { name: UserName, home_port: HomePort = "", about: About = "" }

// Whoever joins is `waiting` until a manager lets them in or turns them away.
pub table Status | label: Str    | is_listed: Bool {
  waiting        | "Waiting"     | false
  turned_away    | "Turned away" | false
  active         | "Active"      | true
  left           | "Has left"    | true
}

pub data Person { profile: Profile, status: Status }

pub fn Person.new(name: UserName, status: Status) -> Person {
  Person { profile: Profile { name }, status }
}

// ## Levels

pub type Reason = Text where it.char_count() <= 200, "Keep the reason to 200 characters."

pub data Appointment { level: Level, reason: Reason, manager_id: Text, made_at: Moment }

pub data LevelChange { sailor_id: Text, from: Level?, to: Level? }
