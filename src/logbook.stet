// The record of every appointment, reference and withdrawal, and of the levels that each one moved.
import server/backend { Tx, User }
import ./access
import ./levels
import ./rating { Awards }
import ./roll { Roll, Sailor, Shift }
import ./rows { Deed, Entry }
import ./state { State }

// Call this after the deed is done, with the awards as they were before it.
pub fn record(edit db: State, edit tx: Tx, sailor_id: Str, deed: Deed, before: Awards) {
  changes = levels.changes(before, levels.awards(db))
  db.logbook.insert(tx.new_id(), Entry {
    at: tx.now,
    actor_id: tx.user_id,
    sailor_id,
    deed,
    changes,
  })
}

pub data Line {
  key id: Text,
  at: Moment,
  actor: Sailor,
  sailor: Sailor,
  is_invitation_deleted: Bool,  // the sailor's, who then has no profile
  deed: Deed,
  shifts: List<Shift>,
}

// `next` is what to pass as `before` for the following page, if there is one.
pub data LogPage { lines: List<Line>, next: Text? }

// Gives the newest entries first. With `about`, it's just those that name that sailor or moved
// their level.
export query page(user: User, db: State, about: Text?, before: Text?) -> LogPage {
  viewer = access.viewer(db, user)
  roll = Roll(db, viewer)
  found = access.entries(db, viewer, about, before else "")
  lines = found.items.map(((id, entry)) => Line {
    id,
    at: entry.at,
    actor: roll.sailor(entry.actor_id),
    sailor: roll.sailor(entry.sailor_id),
    is_invitation_deleted: roll.deleted_invitees.has(entry.sailor_id),
    deed: entry.deed,
    shifts: roll.shifts(entry.changes),
  })

  LogPage { lines, next: found.next }
}
