// The limits on a delivery's places. A place needs a level, or none if anyone will do.
import ./level { Level, reaches }

pub const max_places = 8

pub fn suits_skipper(needed: Level?) -> Bool { reaches(needed, :coastal_skipper) }

expect suits_skipper(each(Level.coastal_skipper, Level.ocean_skipper))
expect not suits_skipper(:watch_leader) and not suits_skipper(none)
