// What someone sees first: where they stand, and what's waiting for them.
import server/backend { Now, User }
import ../share/cape_town
import ../share/level { rank_of }
import ./access { Viewer }
import ./berths
import ./delivery_views { DeliveryCard }
import ./levels
import ./progress { Rung }
import ./revisions
import ./roll { Roll, Sailor }
import ./rows { Voyage }
import ./sea_time { Sailed }
import ./state { State }

// After this, a passage no longer prompts for references, though they can still be written.
const days_to_prompt = 90

pub data Prompt { sailor: Sailor, passage: Sailed }

pub data Unconfirmed { key id: Text, voyage: Voyage, crew_revision: Int }

// `newcomers` is how many are waiting to be let in, and is 0 for all but a manager. `deliveries`
// has the open ones on which the user has a place or an offer.
pub data Agenda {
  me: Sailor,
  ladder: List<Rung>,
  to_confirm: List<Unconfirmed>,
  to_vouch_for: List<Prompt>,
  deliveries: List<DeliveryCard>,
  at_risk: List<DeliveryCard>,
  newcomers: Int,
  needs_appointments: Bool,
}

export query agenda(user: User, db: State, now: Now) -> Agenda {
  claim if succeeds {
    every card in result.deliveries {
      delivery_views.is_true(db, levels.awards(db), card.id, card.standing)
    }
  }

  // No delivery is at risk without a manager being told.
  claim if succeeds and access.is_manager(user) {
    delivery_views.are_those_at_risk(db, levels.awards(db), result.at_risk)
  }

  viewer = access.viewer(db, user)
  roll = Roll(db, viewer)
  Agenda {
    me: roll.sailor(viewer.id),
    ladder: progress.ladder(roll, viewer.id),
    to_confirm: sea_time.unconfirmed(db, viewer, viewer.id).map(it => Unconfirmed {
      id: it.id,
      voyage: it.voyage,
      crew_revision: revisions.latest_in(db, :crew(it.id)),
    }),
    to_vouch_for: prompts(db, viewer, roll, now),
    deliveries: delivery_views.own(db, viewer, roll),
    at_risk: delivery_views.at_risk(db, viewer, roll),
    newcomers: access.newcomer_count(db, viewer),
    needs_appointments: viewer.is_manager and roll.evidence.appointments.size < 2,
  }
}

// Recent shipmates, each with the latest passage that they shared with the viewer. It leaves out
// those who already hold the viewer's level, since the viewer's reference couldn't raise them.
fn prompts(db: State, viewer: Viewer, roll: Roll, now: Moment) -> List<Prompt> {
  today = cape_town.date(now).day_number()
  var found = List<Prompt>(), seen = Set<Text>()
  for passage in sea_time.sailed(db, viewer, viewer.id) {
    if today - passage.voyage.arrived.day_number() > days_to_prompt { break }
    for id in berths.confirmed_on(db, passage.id) {
      if seen.has(id) { continue }
      seen.add(id)
      is_junior = rank_of(roll.level(id)) < rank_of(roll.level(viewer.id))
      if is_junior and roll.may_vouch(db, viewer, passage.id, id) {
        found.push(Prompt { sailor: roll.sailor(id), passage })
      }
    }
  }

  found
}
