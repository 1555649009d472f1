// The muster roll: everyone's name and level at one moment, from which a reply is put together.
import ../share/level { Level }
import ./access { Viewer }
import ./levels
import ./rating { Awards, Evidence }
import ./rows { LevelChange, Person, UserName }
import ./state { State }

// Someone as the page mentions them.
pub data Sailor { key id: Text, name: Text, level: Level? }

// A change of level, as the page shows it.
pub data Shift { key sailor_id: Text, name: Text, from: Level?, to: Level? }

pub type Roll {
  pub readonly people: Map<Text, Person>,
  pub readonly deleted_invitees: Map<Text, UserName>,
  pub readonly evidence: Evidence,
  pub readonly awards: Awards,
}
  claim rating.is_rating_of(@evidence, @awards)

pub fn Roll.new(db: State, viewer: Viewer) -> Roll {
  claim identical(result.awards, levels.awards(db)) and levels.is_saved_in(db, result.evidence)

  evidence = levels.evidence(db)
  Roll {
    people: access.sailors(db, viewer),
    deleted_invitees: access.deleted_invitees(db, viewer),
    awards: rating.rate(evidence),
    evidence,
  }
}

pub fn Roll.level(self, id: Str) -> Level? {
  claim result == @awards.get(id)?.level

  rating.level_of(@awards, id)
}

pub fn Roll.name(self, id: Str) -> Text {
  if @people.get(id) is some(person) { return person.profile.name }
  @deleted_invitees.get(id) else panic("whoever comes off the roll leaves their name")
}

pub fn Roll.sailor(self, id: Str) -> Sailor {
  claim result.id == id and result.level == @awards.get(id)?.level
  claim if @people.get(id) is some(person) {
    person.profile.name == result.name
  } else {
    @deleted_invitees.get(id) == result.name
  }

  Sailor { id, name: @name(id), level: @level(id) }
}

// Whether the viewer could write a reference for this sailor from this passage, at some level.
pub fn Roll.may_vouch(self, db: State, viewer: Viewer, passage_id: Str, sailor_id: Str) -> Bool {
  @level(viewer.id) is not none
    and access.vouch_refusal(db, viewer.id, passage_id, sailor_id) is none
}

pub fn Roll.shifts(self, changes: [LevelChange]) -> List<Shift> {
  claim result.size == changes.size
  claim every at, shift in result {
    (shift.sailor_id, shift.from, shift.to)
      == (changes[at].sailor_id, changes[at].from, changes[at].to)
  }

  changes.map(change => Shift {
    sailor_id: change.sailor_id,
    name: @name(change.sailor_id),
    from: change.from,
    to: change.to,
  })
}

// Whose levels would move if the evidence were edited in this way.
pub fn Roll.what_if(self, make_edit: fn(edit Evidence)) -> List<Shift> {
  var edited = copy @evidence
  make_edit(edit edited)
  @shifts(levels.changes(@awards, rating.rate(edited)))
}
