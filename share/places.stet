// The limits on a delivery's places. A place needs a level, or none if anyone will do.
import ./level { Level, reaches }

pub const max_places = 8

pub fn qualifies(held: Level?, needs: Level?) -> Bool {
  claim result == if needs is some(wanted) { held is some(level) and Int(level) >= Int(wanted) }

  reaches(held, needs else return true)
}

pub fn suits_skipper(needs: Level?) -> Bool { reaches(needs, :coastal_skipper) }

expect qualifies(none, none) and qualifies(:deckhand, :deckhand) and not qualifies(none, :deckhand)
expect suits_skipper(each(Level.coastal_skipper, Level.ocean_skipper))
expect not suits_skipper(:watch_leader) and not suits_skipper(none)
