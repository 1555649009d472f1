// References as the page shows them.
import ../share/level { Level, rank_of }
import ./access { Viewer }
import ./roll { Roll, Sailor }
import ./rows { Reference, Voyage }
import ./state { State }

// `counts_as` is lower than `level` if the writer's own level has fallen since they wrote it.
pub data ReferenceCard {
  key id: Text,
  writer: Sailor,
  sailor: Sailor,
  level: Level,
  counts_as: Level?,
  remarks: Text,
  advice: Text,
  rewordings: Int,
  passage_id: Text,
  voyage: Voyage,
  written_at: Moment,
  reworded_at: Moment?,
  is_mine: Bool,
}

// The newest come first. They have no advice or count of rewordings yet.
pub fn cards(
  db: State,
  viewer: Viewer,
  roll: Roll,
  references: Map<Text, Reference>,
) -> List<ReferenceCard> {
  references.map((id, saved) => card(db, viewer, roll, id, saved)).reversed()
}

// A query adds those last, so that src/privacy.stet can prove that nothing else depends on them.
pub fn with_advice(db: State, viewer: Viewer, shown: [ReferenceCard]) -> List<ReferenceCard> {
  claim identical(result, advised(db, viewer.id, shown))

  shown.map(it => ReferenceCard {
    ..it,
    advice: access.advice(db, viewer, it.id),
    rewordings: access.rewordings(db, viewer, it.id),
  })
}

fn card(db: State, viewer: Viewer, roll: Roll, id: Str, saved: Reference) -> ReferenceCard {
  writer = roll.sailor(saved.writer_id)
  ReferenceCard {
    id,
    counts_as: if rank_of(writer.level) < saved.level.rank { writer.level } else { saved.level },
    writer,
    sailor: roll.sailor(saved.sailor_id),
    level: saved.level,
    remarks: saved.remarks,
    advice: "",
    rewordings: 0,
    passage_id: saved.passage_id,
    voyage: access.passage(db, viewer, saved.passage_id).voyage,
    written_at: saved.written_at,
    reworded_at: saved.reworded_at,
    is_mine: saved.writer_id == viewer.id,
  }
}

pub spec fn advised(db: State, viewer_id: Text, shown: [ReferenceCard]) -> [ReferenceCard] {
  opaque
  shown.map(it => ReferenceCard {
    ..it,
    advice: access.advice_for(db, viewer_id, it.id),
    rewordings: access.rewordings_for(db, viewer_id, it.id),
  })
}
