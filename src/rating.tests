// Reads "ann:4 bo:4" as appointments, and "ann>cy:3 bo>cy:2" as references, where 1 is a deckhand
// and 4 is an ocean skipper.
pub fn evidence_of(appointed: Str, vouched: Str) -> Evidence {
  var evidence = Evidence {}
  for word in appointed.words() { evidence.appointments[word.cut(':').0] = level_in(word) }
  for word in vouched.words() {
    (writer_id, some(sailor_id)) = word.cut(':').0.cut('>') else panic("no > in {word}")
    evidence.vouches.push(Vouch { id: word, writer_id, sailor_id, level: level_in(word) })
  }

  evidence
}

fn level_in(word: Str) -> Level { Level.all[Int(word[word.size - 1] - '1')] }

fn levels(appointed: Str, vouched: Str) -> Text {
  awards = rate(evidence_of(appointed, vouched))
  awards.map((id, award) => "{id}:{award.level.rank}").sorted().join(" ")
}

test "it takes two different qualified people" {
  expect levels("", "") == ""
  expect levels("a:4 b:4", "a>c:3") == "a:4 b:4"
  expect levels("a:4 b:4", "a>c:3 a>c:4") == "a:4 b:4"
  expect levels("a:4", "a>c:3 b>c:3") == "a:4"
  expect levels("a:4 b:4", "a>c:3 b>c:3") == "a:4 b:4 c:3"
}

test "the level is the highest that two support, each up to their own" {
  expect levels("a:4 b:4", "a>c:4 b>c:2") == "a:4 b:4 c:2"
  expect levels("a:4 b:1", "a>c:4 b>c:4") == "a:4 b:1 c:1"
  expect levels("a:4 b:4 d:3", "a>c:1 b>c:4 d>c:3") == "a:4 b:4 c:3 d:3"
}

test "an appointment is a floor" {
  expect levels("a:4 b:4 c:2", "a>c:1 b>c:1") == "a:4 b:4 c:2"
  expect levels("a:4 b:4 c:2", "a>c:3 b>c:3") == "a:4 b:4 c:3"
}

test "an earned level is passed on, whatever order the references are in" {
  expect levels("a:4 b:4", "d>e:2 c>e:3 c>d:3 a>d:4 a>c:4 b>c:3") == "a:4 b:4 c:3 d:3 e:2"
}

test "a circle gains nothing, even with one qualified friend" {
  circle = "x>y:4 x>z:4 y>x:4 y>z:4 z>x:4 z>y:4"
  expect levels("", circle) == ""
  expect levels("a:4", "{circle} a>x:4 a>y:4 a>z:4") == "a:4"
  expect levels("x:1 y:1 z:1", circle) == "x:1 y:1 z:1"
  expect levels("a:4", "a>x:4 x>x:4") == "a:4"
}

test "a circle doesn't hold itself up once the reference that it began from is gone" {
  rest = "a>x:3 a>y:3 x>y:3 y>x:3"
  expect levels("a:4 b:4", "b>x:3 {rest}") == "a:4 b:4 x:3 y:3"
  expect levels("a:4 b:4", rest) == "a:4 b:4"
}

// ## Against a plain model

pub type Seat = Int where 0 <= it <= 5

pub fn drawn_evidence(appointed: [Level], vouched: [(Seat, Seat, Level)]) -> Evidence {
  var evidence = Evidence {}
  for seat, level in appointed {
    if seat < 3 { evidence.appointments["{seat}"] = level }
  }

  for at, (writer, sailor, level) in vouched {
    evidence.vouches.push(Vouch { id: "{at}", writer_id: "{writer}", sailor_id: "{sailor}", level })
  }

  evidence
}

// This follows the brief's words, and looks for a chain backward from the sailor. Nobody can be
// cited in support of themselves, however far down.
pub fn deserves(evidence: Evidence, id: Text, level: Level, relying: List<Text>) -> Bool {
  if relying.has(id) { return false }
  if reaches(evidence.appointments.get(id), level) { return true }
  writers = Set.of(
    evidence.vouches
      .filter(it => it.sailor_id == id and reaches(it.level, level))
      .map(it => it.writer_id)
  )
  var backers = 0
  for writer in writers {
    if deserves(evidence, writer, level, relying + [id]) { backers += 1 }
  }

  backers >= 2
}

test "the levels are those that a search backward finds" (
  appointed: [Level; 3],
  vouched: [(Seat, Seat, Level); 24],
) {
  evidence = drawn_evidence(appointed, vouched)
  awards = rate(evidence)
  for seat in 0..=5 {
    expected = Level.all.last_where(level => deserves(evidence, "{seat}", level, []))
    expect level_of(awards, "{seat}") == expected
  }
}
