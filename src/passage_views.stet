// Passages as the page shows them.
import fields
import server/backend { User }
import ../share/level { rank_of }
import ./access { PassageAction, Viewer }
import ./berths
import ./reference_cards { ReferenceCard }
import ./revisions
import ./roll { Roll, Sailor }
import ./rows { Voyage }
import ./state { State }

// `crew` has the names of those who have confirmed it.
pub data PassageRow { key id: Text, voyage: Voyage, crew: Text, is_mine: Bool }

pub PassageRow is fields.Fields

export query list(user: User, db: State) -> List<PassageRow> {
  viewer = access.viewer(db, user)
  roll = Roll(db, viewer)
  access.passages(db, viewer).map((id, passage) => PassageRow {
    id,
    voyage: passage.voyage,
    crew: berths.confirmed_on(db, id).map(sailor_id => roll.name(sailor_id)).sorted().join(", "),
    is_mine: berths.is_confirmed(db, id, viewer.id),
  })
}

// What Log a passage brings back.
export query revision(user: User, db: State) -> Int {
  revisions.latest_in(db, :deletions(access.viewer(db, user).id))
}

pub data Shipmate { sailor: Sailor, is_confirmed: Bool, is_me: Bool, may_vouch: Bool }

pub data PassageDetail {
  id: Text,
  voyage: Voyage,
  logger: Sailor,
  crew: List<Shipmate>,
  references: List<ReferenceCard>,
  allowed: List<PassageAction>,
  revision: Int,
  crew_revision: Int,
}

export query one(user: User, db: State, id: Text) -> PassageDetail {
  viewer = access.viewer(db, user)
  detail = detail_of(db, viewer, id)
  PassageDetail { ..detail, references: reference_cards.with_advice(db, viewer, detail.references) }
}

fn detail_of(db: State, viewer: Viewer, id: Str) -> PassageDetail {
  (roll, passage) = (Roll(db, viewer), access.passage(db, viewer, id))
  PassageDetail {
    id,
    voyage: passage.voyage,
    logger: roll.sailor(passage.logger_id),
    crew: crew_of(db, viewer, roll, id),
    references: reference_cards.cards(db, viewer, roll, access.references_from(db, viewer, id)),
    allowed: PassageAction.all.filter(
      action => access.passage_refusal(db, viewer, id, action) is none
    ),
    revision: revisions.latest_in(db, :passage(id)),
    crew_revision: revisions.latest_in(db, :crew(id)),
  }
}

// The most senior come first.
fn crew_of(db: State, viewer: Viewer, roll: Roll, passage_id: Str) -> List<Shipmate> {
  crew = berths.named_on(db, passage_id).map(id => Shipmate {
    sailor: roll.sailor(id),
    is_confirmed: berths.is_confirmed(db, passage_id, id),
    is_me: id == viewer.id,
    may_vouch: roll.may_vouch(db, viewer, passage_id, id),
  })

  crew.sorted_by(it => (-rank_of(it.sailor.level), it.sailor.name[..]))
}
