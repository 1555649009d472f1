// The firm's levels, lowest first. Someone who has none is unrated, so a sailor's is a `Level?`.

pub table Level   | rank: Int | title: Str        | noun: Str {
  deckhand        | 1         | "Deckhand"        | "deckhand"
  watch_leader    | 2         | "Watch leader"    | "watch leader"
  coastal_skipper | 3         | "Coastal skipper" | "coastal skipper"
  ocean_skipper   | 4         | "Ocean skipper"   | "ocean skipper"
}

pub fn rank_of(held: Level?) -> Int { held?.rank else 0 }

// Whether someone who holds `held` is qualified for `wanted`.
pub fn reaches(held: Level?, wanted: Level) -> Bool {
  // A rule and the code that it checks both call this, so only this claim would notice a slip in
  // it.
  claim result == (held is some(level) and Int(level) >= Int(wanted))

  rank_of(held) >= wanted.rank
}

// The next level up, or none from the top.
pub fn above(held: Level?) -> Level? { Level.all.first_where(level => not reaches(held, level)) }

expect reaches(:watch_leader, each(Level.deckhand, Level.watch_leader))
expect not reaches(:watch_leader, :coastal_skipper) and not reaches(none, :deckhand)
expect above(none) == :deckhand and above(:coastal_skipper) == :ocean_skipper
expect above(:ocean_skipper) is none
