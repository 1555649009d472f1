// All that the firm knows about one sailor.
import server/backend { User }
import ./access
import ./chain { Step }
import ./levels
import ./progress { Rung }
import ./reference_cards { cards, ReferenceCard, with_advice }
import ./roll { Roll, Sailor }
import ./rows { Profile }
import ./sea_time { Sailed }
import ./state { State }

pub data Dossier {
  sailor: Sailor,
  profile: Profile,
  has_left: Bool,
  ladder: List<Rung>,
  chain: List<Step>,
  miles: Int,
  passages: List<Sailed>,
  received: List<ReferenceCard>,
  written: List<ReferenceCard>,
  is_me: Bool,
  may_appoint: Bool,
  to_vouch_from: Sailed?,  // the latest passage from which the user could write a reference
}

export query one(user: User, db: State, id: Text) -> Dossier {
  claim if succeeds {
    result.sailor.id == id and result.sailor.level == levels.level_of(db, id)
  }

  claim if succeeds { chain.is_chain(db, levels.awards(db), id, result.chain) }

  viewer = access.viewer(db, user)
  dossier = dossier_of(db, viewer, id)
  Dossier {
    ..dossier,
    received: with_advice(db, viewer, dossier.received),
    written: with_advice(db, viewer, dossier.written),
  }
}

fn dossier_of(db: State, viewer: access.Viewer, id: Str) -> Dossier {
  (person, roll) = (access.sailor(db, viewer, id), Roll(db, viewer))
  passages = sea_time.sailed(db, viewer, id)
  Dossier {
    sailor: roll.sailor(id),
    profile: person.profile,
    has_left: person.status is :left,
    ladder: progress.ladder(roll, id),
    chain: chain.of(db, viewer, roll, id),
    miles: sea_time.miles(passages),
    to_vouch_from: passages.first_where(it => roll.may_vouch(db, viewer, it.id, id)),
    passages,
    received: cards(db, viewer, roll, access.references_for(db, viewer, id)),
    written: cards(db, viewer, roll, access.references_by(db, viewer, id)),
    is_me: id == viewer.id,
    may_appoint: access.may_appoint(viewer, id),
  }
}
