// Writing, rewording and withdrawing a reference.
import calls { Edit, Seen }
import server/backend { Tx, User }
import server/private_rows { Private }
import ../share/level { Level, reaches }
import ./access { Viewer }
import ./levels
import ./logbook
import ./rating
import ./readiness { Endangered }
import ./revisions
import ./roll { Roll, Shift }
import ./rows { Advice, Reference, Remarks }
import ./state { State }

pub data Words { remarks: Remarks, advice: Advice = "" }

// What a reference for `level` would do. `is_allowed` is false above the writer's own level.
pub data Option { level: Level, is_allowed: Bool, shifts: List<Shift> }

// `earlier` is the highest level in the writer's other references for this sailor.
pub data Options { options: List<Option>, earlier: Level?, revision: Int }

export query options(user: User, db: State, sailor_id: Text) -> Options {
  viewer = access.viewer(db, user)
  _ = access.sailor(db, viewer, sailor_id)
  roll = Roll(db, viewer)
  earlier =
    roll.evidence.vouches.filter(it => it.writer_id == viewer.id and it.sailor_id == sailor_id)
  Options {
    options: Level.all.map(level => {
      vouch = rating.Vouch { id: "", writer_id: viewer.id, sailor_id, level }
      shifts = roll.what_if(evidence => evidence.vouches.push(vouch))
      Option { level, is_allowed: reaches(roll.level(viewer.id), level), shifts }
    }),
    earlier: earlier.max_by(it => it.level.rank)?.level,
    revision: revisions.latest_in(db, :references(viewer.id, sailor_id)),
  }
}

export mutation write(
  edit db: State,
  edit tx: Tx,
  passage_id: Text,
  sailor_id: Text,
  seen: Seen<Int>,
  words: Words,
  level: Level,
) -> Text {
  // The reference is saved as it was written, and its advice goes only in the private row.
  claim if succeeds {
    db.references.row(result) == Reference {
      writer_id: tx.user_id,
      sailor_id,
      passage_id,
      level,
      remarks: words.remarks,
      written_at: tx.now,
    } and access.advice_for(db, sailor_id, result) == words.advice
  }

  _ = access.passage(db, access.actor(db, tx), passage_id)
  if access.vouch_refusal(db, tx.user_id, passage_id, sailor_id) is some(reason) {
    fail calls.forbidden(reason)
  }

  own_level = levels.level_of(db, tx.user_id)
  if not reaches(own_level, level) { fail calls.forbidden(too_high(own_level)) }
  revisions.decide(edit db, :reference(passage_id, tx.user_id, sailor_id), seen)

  (id, before) = (tx.new_id(), levels.awards(db))
  db.references.insert(id, Reference {
    writer_id: tx.user_id,
    sailor_id,
    passage_id,
    level,
    remarks: words.remarks,
    written_at: tx.now,
  })

  db.advice.insert(id, Private(sailor_id, words.advice))
  logbook.record(edit db, edit tx, sailor_id, :vouched(level), before)
  id
}

fn too_high(own_level: Level?) -> Text {
  own = own_level else return "You can't vouch for anyone until you hold a level yourself."
  "You can vouch only up to your own level, which is {own.noun}."
}

// `seen` is how often it had been reworded.
export mutation reword(
  edit db: State,
  edit tx: Tx,
  id: Text,
  seen: Seen<Int>,
  change: Edit<Words>,
) -> Words {
  claim if succeeds {
    db.references.row(id)?.remarks == result.remarks
      and access.advice_for(db, tx.user_id, id) == result.advice
  }

  claim if succeeds { db.rewordings.row(id) != (old db).rewordings.row(id) }

  // A change of advice alone leaves no trace outside the two private tables.
  claim if succeeds and (old db).references.row(id)?.remarks == result.remarks {
    identical(db, State { ..old db, advice: db.advice, rewordings: db.rewordings })
  }

  viewer = access.actor(db, tx)
  saved = access.own_reference(db, viewer, id)
  words = change.over(Words { remarks: saved.remarks, advice: access.advice(db, viewer, id) })
  rewordings = check_wording(db, viewer, id, seen)
  db.rewordings.put(id, Private(viewer.id, rewordings + 1))
  db.advice.put(id, Private(saved.sailor_id, words.advice))
  if words.remarks != saved.remarks {
    db.references.put(id, Reference { ..saved, remarks: words.remarks, reworded_at: tx.now })
  }

  words
}

// Refuses a press that was made before the latest rewording, and returns how many there have been.
fn check_wording(db: State, viewer: Viewer, id: Str, seen: Seen<Int>) -> Int {
  rewordings = access.rewordings(db, viewer, id)
  revisions.check_not_behind(
    seen,
    rewordings,
    "Its words have changed since you saw them. Look again.",
  )
  rewordings
}

// What would fall without a reference. Its writer sees this before they withdraw it.
pub data Withdrawal {
  id: Text,
  rewordings: Int,
  shifts: List<Shift>,
  endangered: List<Endangered> = [],
}

export query withdrawal(user: User, db: State, id: Text) -> Withdrawal {
  viewer = access.viewer(db, user)
  _ = access.own_reference(db, viewer, id)
  withdrawal_of(db, viewer, id)
}

export mutation withdraw(edit db: State, edit tx: Tx, seen: Seen<Withdrawal>) {
  claim if succeeds {
    db.references.row(seen.value.id) is none and db.advice.row(seen.value.id) is none
  }

  (viewer, id) = (access.actor(db, tx), seen.value.id)
  saved = access.own_reference(db, viewer, id)
  _ = check_wording(db, viewer, id, Seen.of(seen.value.rewordings))
  current = withdrawal_of(db, viewer, id)
  what = if current.shifts == seen.value.shifts { "places" } else { "levels" }
  seen.check_unchanged(
    current,
    message: "The {what} that rest on this reference have changed. Look again before you withdraw it.",
  )
  before = levels.awards(db)
  db.references.remove(id)
  db.advice.remove(id)
  db.rewordings.remove(id)
  revisions.raise(edit db, :reference(saved.passage_id, saved.writer_id, saved.sailor_id))
  logbook.record(edit db, edit tx, saved.sailor_id, :withdrew(saved.level), before)
}

fn withdrawal_of(db: State, viewer: Viewer, id: Str) -> Withdrawal {
  shifts = Roll(db, viewer).what_if(evidence => evidence.vouches.retain(it => it.id != id))
  Withdrawal {
    id,
    rewordings: access.rewordings(db, viewer, id),
    endangered: readiness.endangered_by(db, shifts),
    shifts,
  }
}
