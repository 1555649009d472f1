// These tests break each rule on purpose. The mutations never do, so nothing else would notice if a
// rule were weakened or removed. They go in the order of the rules in src/state.stet.
import ../share/level { Level }
import ./firm { voyage }
import ./revisions { Subject }
import ./rows { Deed, Holder, Place, Profile, Stage, Voyage }

// Ann is a coastal skipper who has logged a passage. Bo and Cy have confirmed it, and Meg hasn't.
// Ann has vouched for Bo. Wes is waiting to be let in, Lee has left, and Dee's invitation has been
// deleted. It's now the first day of 1970. On the next delivery, Ann has accepted the skipper's
// place, Bo has an offer, and a third place is empty.
fn sample() -> State {
  var db = State {}
  for id in ["meg", "ann", "bo", "cy"] { db.people.insert(id, Person(id, :active)) }
  db.people.insert("wes", Person("wes", :waiting))
  db.people.insert("lee", Person("lee", :left))
  db.deleted_invitees.insert("dee", "dee")
  db.appointments.insert("ann", appointed_by("meg"))
  db.passages.insert("north", passage_on("1969-06-01", "1969-06-09"))
  for id in ["ann", "bo", "cy"] {
    db.berths.insert(("north", id), Berth { is_confirmed: true })
  }

  db.berths.insert(("north", "meg"), Berth { is_confirmed: false })
  db.references.insert("praise", reference("ann", "bo", :deckhand))
  db.logbook.insert("first", entry("ann", "bo", :vouched(:deckhand)))
  db.deliveries.insert("south", south([:accepted("ann"), :offered("bo"), :nobody]))
  db
}

fn appointed_by(manager_id: Str) -> Appointment {
  Appointment { level: :coastal_skipper, reason: "", manager_id, made_at: Moment.epoch() }
}

fn reference(writer_id: Str, sailor_id: Str, level: Level) -> Reference {
  Reference {
    writer_id,
    sailor_id,
    passage_id: "north",
    level,
    remarks: "Sound",
    written_at: Moment.epoch(),
  }
}

fn passage_on(departed: Str, arrived: Str) -> Passage {
  Passage { voyage: voyage(departed, arrived), logger_id: "ann" }
}

fn entry(actor_id: Str, sailor_id: Str, deed: Deed) -> Entry {
  Entry { at: Moment.epoch(), actor_id, sailor_id, deed, changes: [] }
}

// Returns the name of the rule that this edit of the sample breaks. Meg is the manager.
fn broken_by(user_id: Str, logged: Entry? = none, make_edit: fn(edit State)) -> Text? {
  broken_from(sample(), user_id, logged: logged, make_edit)
}

fn broken_from(
  before: State,
  user_id: Str,
  logged: Entry? = none,
  is_counted: Bool = true,
  make_edit: fn(edit State),
) -> Text? {
  role = if user_id == "meg" { Role.manager } else { Role.sailor }
  var after = copy before, tx = saved_state.fake_tx(user_id, Moment.epoch(), role.rank())
  make_edit(edit after)
  if is_counted { count_everything(edit after) }
  if logged is some(latest) { after.logbook.insert("latest", latest) }
  saved_state.run_rules(before, after, edit tx)
  tx.broken_rule.map(rule => "{rule.text()}")
}

// This leaves each test to the rule that it's about.
fn count_everything(edit db: State) {
  revisions.raise(edit db, :details("north"))
  db.rewordings.put("praise", Private("ann", 1))
  for id in ["meg", "ann", "bo", "cy", "wes", "lee"] {
    for subject in [
      Subject.account(id),
      :profile(id),
      :appointment(id),
      :berth("north", id),
      :reference("north", "ann", id),
    ] {
      revisions.raise(edit db, subject)
    }
  }
}

// ## People

test "a sailor changes only their own profile" {
  renamed = Person("Ann", :active)
  expect broken_by("ann", db => db.people.put("ann", renamed)) is none
  expect broken_by("bo", db => db.people.put("ann", renamed))
    == "a sailor changes only their own profile"
}

test "not even a manager edits someone else's profile" {
  expect broken_by("meg", db => db.people.put("ann", Person("ann", :left))) is none
  profile = each(Profile { name: "Di" }, Profile { name: "ann", about: "Gets seasick" })
  expect broken_by("meg", db => db.people.put("ann", Person { profile, status: :active }))
    == "not even a manager edits someone else's profile"
}

test "only a manager lets someone in" {
  expect broken_by("di", db => db.people.put("di", Person("Di", :waiting))) is none
  expect broken_by("meg", db => db.people.put("di", Person("Di", :active))) is none
  expect broken_by("di", db => db.people.put("di", Person("Di", :active)))
    == "only a manager lets someone in"
}

test "whoever is let in is a sailor" {
  id = each("lee", "wes")
  expect broken_by("meg", db => db.people.put(id, Person(id, :active)))
    == "whoever is let in is a sailor"

  var after = sample()
  after.people.put(id, Person(id, :active))
  expect rules.let_in_as_sailor(sample(), after, [made(id, :sailor)])
  expect not rules.let_in_as_sailor(sample(), after, [made("bo", :sailor)])
  expect not rules.let_in_as_sailor(sample(), after, [made(id, :sailor), made(id, :manager)])
}

test "only someone who is in the firm is made a manager" {
  outsider = each("wes", "lee", "dee")
  expect rules.only_crew_is_made_manager(sample(), [made("bo", :manager), made(outsider, :sailor)])
  expect not rules.only_crew_is_made_manager(sample(), [made(outsider, :manager)])
}

fn made(id: Str, role: Role) -> members.NewRole { members.NewRole { id, role: role.rank() } }

test "nobody takes the name of someone else in the firm" {
  rule = "nobody takes the name of someone else in the firm"
  expect broken_by("bo", db => db.people.put("bo", Person(" ANN", :active))) == rule
  expect broken_by("bo", db => db.people.put("bo", Person("\u{202e}nna", :active))) == rule
  expect broken_by("meg", db => db.people.put("di", Person("Ann", each(:active, :left)))) == rule
  expect broken_by("meg", db => db.people.put("di", Person("Ann", each(:waiting, :turned_away))))
    is none
  expect broken_by("meg", db => {
    db.people.put("di", Person("Di", :active))
    db.people.put("ed", Person("Di", :active))
  }) == rule
}

test "two people whom an earlier release saved under one name can still edit their profiles" {
  var before = sample()
  before.people.put("bo", Person("ann", :active))
  var after = copy before
  after.people.put("bo", Person {
    profile: Profile { name: "ann", home_port: "Durban" },
    status: :active,
  })

  expect rules.only_free_names(before, after)
}

test "someone who isn't in the firm changes nothing but their own account" {
  rule = "someone who isn't in the firm changes nothing but their own account"
  expect broken_by("wes", db => db.people.put("wes", Person("Wesley", :waiting))) is none
  expect broken_by("bo", db => db.berths.remove(("north", "meg"))) is none
  expect broken_by(each("wes", "lee", "stranger"), db => db.berths.remove(("north", "meg"))) == rule
  expect broken_by("wes", db => db.passages.put("new", passage_on("1969-12-01", "1969-12-02")))
    == rule
}

test "only someone who is in the firm is appointed or named on a passage" {
  (rule, id) = (
    "only someone who is in the firm is appointed or named on a passage",
    each("wes", "lee", "stranger"),
  )
  expect broken_by("ann", db => db.berths.put(("north", id), Berth { is_confirmed: false })) == rule
  expect broken_by(
    "meg",
    logged: entry("meg", id, :appointed(:coastal_skipper)),
    db => db.appointments.put(id, appointed_by("meg")),
  ) == rule
}

fn delete(edit db: State, id: Str) {
  db.people.remove(id)
  db.deleted_invitees.put(id, id)
}

test "whoever comes off the roll leaves their name, and no appointment or berth" {
  rule = "whoever comes off the roll leaves their name, and no appointment or berth"
  expect broken_by("meg", db => delete(edit db, "lee")) is none
  expect broken_by("meg", db => db.people.put("cy", Person("cy", :left))) is none
  expect broken_by("meg", db => db.people.put("cy", Person("cy", :turned_away))) == rule
  expect broken_by("meg", db => db.people.remove(each("cy", "lee"))) == rule
  expect broken_by("meg", db => delete(edit db, "cy")) == rule

  var before = sample()
  before.appointments.put("lee", appointed_by("meg"))
  var after = copy before
  delete(edit after, "lee")
  expect not rules.only_a_name_is_left(before, after)
}

test "a deleted invitee keeps the name that they had, and never comes back" {
  rule = "a deleted invitee keeps the name that they had"
  expect broken_by("meg", db => db.deleted_invitees.put("dee", "Di")) == rule
  expect broken_by("meg", db => db.deleted_invitees.remove("dee")) == rule
  expect broken_by("meg", db => db.deleted_invitees.put("lee", "lee")) == rule
  expect broken_by("meg", db => {
    db.people.remove("lee")
    db.deleted_invitees.put("lee", "Di")
  }) == rule

  expect broken_by("meg", db => db.people.put("di", Person("dee", :active))) is none
  expect broken_by("meg", db => db.people.put("dee", Person("dee", :active)))
    == "a deleted invitee never comes back"
}

// ## Appointments

test "only a manager changes an appointment, and never their own" {
  rule = "only a manager changes an appointment, and never their own"
  logged = entry("meg", "bo", :appointed(:coastal_skipper))
  expect broken_by("meg", logged: logged, db => db.appointments.put("bo", appointed_by("meg")))
    is none
  expect broken_by("meg", db => db.appointments.put("meg", appointed_by("meg"))) == rule
  expect broken_by("meg", db => db.appointments.put("bo", appointed_by("ann"))) == rule
  expect broken_by("ann", db => db.appointments.put("bo", appointed_by("ann"))) == rule
  expect broken_by("bo", db => db.appointments.remove("ann")) == rule
}

// ## Passages

fn log_as_ann(edit db: State, departed: Str, arrived: Str) {
  db.passages.put("new", passage_on(departed, arrived))
  db.berths.put(("new", "ann"), Berth { is_confirmed: true })
}

test "a passage is logged only after it has arrived" {
  expect broken_by("ann", db => log_as_ann(edit db, "1969-12-30", "1970-01-01")) is none
  expect broken_by("ann", db => log_as_ann(edit db, "1969-12-30", "1970-01-02"))
    == "a passage is logged only after it has arrived"
}

test "no passage is dated before 1900" {
  expect broken_by("ann", db => log_as_ann(edit db, "1900-01-01", "1900-01-02")) is none
  expect broken_by("ann", db => log_as_ann(edit db, "1899-12-31", "1900-01-02"))
    == "no passage is dated before 1900"
}

test "only you can confirm that you were aboard, or take that back" {
  rule = "only you can confirm that you were aboard, or take that back"
  expect broken_by("meg", db => db.berths.put(("north", "meg"), Berth { is_confirmed: true }))
    is none
  expect broken_by("ann", db => db.berths.put(("north", "meg"), Berth { is_confirmed: true }))
    == rule
  expect broken_by("meg", db => db.berths.remove(("north", "bo"))) == rule
}

test "a passage that a shipmate has confirmed is changed only by a manager" {
  corrected = passage_on("1969-06-02", "1969-06-09")
  expect broken_by("meg", db => db.passages.put("north", corrected)) is none
  expect broken_by("ann", db => db.passages.put("north", corrected))
    == "a passage that a shipmate has confirmed is changed only by a manager"
}

test "a berth's passage exists" {
  expect broken_by("ann", db => db.berths.put(("new", "bo"), Berth { is_confirmed: false }))
    == "a berth's passage exists"
}

test "whoever logs a passage stays on its crew" {
  rule = "whoever logs a passage stays on its crew"
  expect broken_by("ann", db => db.passages.put("new", passage_on("1969-12-01", "1969-12-02")))
    == rule
  expect broken_by("ann", db => db.berths.remove(("north", "ann"))) == rule
}

test "nobody is on two passages at once" {
  expect broken_by("ann", db => log_as_ann(edit db, "1969-06-08", "1969-06-12"))
    == "nobody is on two passages at once"
}

test "new dates can't make a clash for a sailor whose berths haven't changed" {
  var before = sample()
  before.passages.put("next", passage_on("1969-06-09", "1969-06-12"))
  before.berths.put(("next", "cy"), Berth { is_confirmed: true })
  (departed, is_fair) = each(("1969-06-10", true), ("1969-06-08", false))
  var after = copy before
  after.passages.put("next", passage_on(departed, "1969-06-12"))
  expect rules.no_clashes(before, after) == is_fair
}

// ## References

test "nobody vouches for themselves, or in someone else's name" {
  rule = "nobody vouches for themselves, or in someone else's name"
  logged = entry("ann", "cy", :vouched(:deckhand))
  expect broken_by(
    "ann",
    logged: logged,
    db => db.references.put("new", reference("ann", "cy", :deckhand)),
  ) is none
  expect broken_by("ann", db => db.references.put("new", reference("ann", "ann", :deckhand)))
    == rule
  expect broken_by(
    each("bo", "meg"),
    db => db.references.put("new", reference("ann", "cy", :deckhand)),
  ) == rule
}

test "nobody vouches above their own level" {
  rule = "nobody vouches above their own level"
  logged = entry("ann", "cy", :vouched(:coastal_skipper))
  expect broken_by(
    "ann",
    logged: logged,
    db => db.references.put("new", reference("ann", "cy", :coastal_skipper)),
  ) is none
  expect broken_by("ann", db => db.references.put("new", reference("ann", "cy", :ocean_skipper)))
    == rule
  expect broken_by("bo", db => db.references.put("new", reference("bo", "cy", :deckhand))) == rule
}

test "only its writer withdraws or rewords a reference" {
  rule = "only its writer withdraws or rewords a reference"
  reworded = Reference {
    ..reference("ann", "bo", :deckhand),
    remarks: "Very sound",
    reworded_at: Moment.epoch(),
  }

  logged = entry("ann", "bo", :withdrew(:deckhand))
  expect broken_by("ann", logged: logged, db => db.references.remove("praise")) is none
  expect broken_by("ann", db => db.references.put("praise", reworded)) is none
  expect broken_by(each("bo", "meg"), db => db.references.remove("praise")) == rule
  expect broken_by(each("bo", "meg"), db => db.references.put("praise", reworded)) == rule
  expect broken_by("ann", db => db.references.put("praise", reference("ann", "cy", :deckhand)))
    == rule
}

test "a reference has the time that its public words last changed" {
  (rule, praise) = (
    "a reference has the time that its public words last changed",
    reference("ann", "bo", :deckhand),
  )
  misdated = each(
    Reference { ..praise, remarks: "Drunk on watch" },
    Reference { ..praise, remarks: "Drunk on watch", reworded_at: Moment.epoch() + 1s },
    Reference { ..praise, reworded_at: Moment.epoch() },
  )
  expect broken_by("ann", db => db.references.put("praise", misdated)) == rule
  marked = Reference { ..reference("ann", "cy", :deckhand), reworded_at: Moment.epoch() }
  expect broken_by("ann", db => db.references.put("new", marked)) == rule
}

test "advice is changed only by its reference's writer, and goes when that does" {
  rule = "advice is changed only by its reference's writer, and goes when that does"
  expect broken_by("ann", db => db.advice.put("praise", Private("bo", "Reef early"))) is none
  expect broken_by("ann", db => db.advice.put("praise", Private("cy", "Reef early"))) == rule
  expect broken_by("bo", db => db.advice.put("praise", Private("bo", "Reef early"))) == rule
  expect broken_by("ann", logged: entry("ann", "bo", :withdrew(:deckhand)), db => {
    db.advice.put("praise", Private("bo", "Reef early"))
    db.references.remove("praise")
  }) == rule
}

test "a reference comes from a passage that both sailors have confirmed" {
  logged = entry("ann", "meg", :vouched(:deckhand))
  expect broken_by(
    "ann",
    logged: logged,
    db => db.references.put("new", reference("ann", "meg", :deckhand)),
  ) == "a reference comes from a passage that both sailors have confirmed"
  expect broken_by("cy", db => db.berths.remove(("north", "cy"))) is none
  expect broken_by("bo", db => db.berths.remove(("north", "bo")))
    == "a berth that a reference rests on stays confirmed"
}

// ## The logbook

test "every deed goes in the logbook, and nobody alters it" {
  rule = "every appointment, reference and withdrawal goes in the logbook"
  expect broken_by("meg", db => db.appointments.remove("ann")) == rule
  expect broken_by("ann", db => db.references.remove("praise")) == rule
  expect broken_by("ann", db => db.references.put("new", reference("ann", "cy", :deckhand))) == rule
  expect broken_by("meg", db => db.logbook.remove("first")) == "nobody alters the logbook"
}

test "an entry with the wrong sailor, deed or level doesn't log a deed" {
  rule = "every appointment, reference and withdrawal goes in the logbook"
  for (sailor_id, deed) in [
    ("cy", Deed.withdrew(:deckhand)), ("bo", :vouched(:deckhand)), ("bo", :withdrew(:watch_leader)),
  ] {
    expect broken_by(
      "ann",
      logged: entry("ann", sailor_id, deed),
      db => db.references.remove("praise"),
    ) == rule
  }

  for (sailor_id, deed) in [
    ("cy", Deed.appointed(:coastal_skipper)), ("bo", :ended_appointment),
    ("bo", :appointed(:deckhand)),
  ] {
    expect broken_by(
      "meg",
      logged: entry("meg", sailor_id, deed),
      db => db.appointments.put("bo", appointed_by("meg")),
    ) == rule
  }
}

test "an entry in the logbook says who did what, to whom and when" {
  rule = "an entry in the logbook says who did what, to whom and when"
  fair = entry("meg", "ann", :ended_appointment)
  expect broken_by("meg", logged: fair, db => db.appointments.remove("ann")) is none
  unfair = each(Entry { ..fair, actor_id: "bo" }, Entry { ..fair, at: Moment.epoch() + 1s })
  expect broken_by("meg", logged: unfair, db => db.appointments.remove("ann")) == rule
  expect broken_by("meg", logged: fair, db => {
    db.appointments.remove("ann")
    db.logbook.insert("twice", fair)
  }) == rule
}

test "nothing goes in the logbook that wasn't done" {
  deed = each(
    Deed.appointed(:deckhand),
    Deed.ended_appointment,
    Deed.vouched(:deckhand),
    Deed.withdrew(:deckhand),
  )
  expect broken_by("ann", logged: entry("ann", "bo", deed), _ => {})
    == "an entry in the logbook says who did what, to whom and when"
}

// ## Deliveries

// It has a coastal skipper's place, and then one of no level for each other holder.
fn delivery_on(departs: Str, arrives: Str, holders: [Holder] = [:nobody]) -> Delivery {
  var places = List<Place>()
  for at, holder in holders {
    places.push(Place { id: "{at}", needs: if at == 0 { :coastal_skipper } else { none }, holder })
  }

  Delivery { voyage: voyage(departs, arrives), places }
}

test "only a manager plans a delivery, which departs today or later" {
  (today, yesterday) =
    (delivery_on("1970-01-01", "1970-01-09"), delivery_on("1969-12-31", "1970-01-09"))
  expect broken_by("meg", db => db.deliveries.put("new", today)) is none
  expect broken_by("ann", db => db.deliveries.put("new", today))
    == "only a manager plans, changes, cancels or restores a delivery"
  expect broken_by("meg", db => db.deliveries.put("new", yesterday))
    == "a new delivery departs today or later"
}

fn south(holders: [Holder]) -> Delivery { delivery_on("1970-01-01", "1970-01-09", holders) }

fn alter(edit db: State, make_edit: fn(edit Delivery)) {
  expect db.deliveries.update("south", make_edit)
}

fn hand_over(edit db: State, at: Int, holder: Holder) {
  alter(edit db, it => { it.places[at] = it.places[at].held_by(holder) })
}

test "a sailor only accepts their own place, or lets it go" {
  rule = "only a manager plans, changes, cancels or restores a delivery"
  expect broken_by("bo", db => hand_over(edit db, 1, each(:accepted("bo"), :nobody))) is none
  expect broken_by("bo", db => hand_over(edit db, 1, :offered("cy"))) == rule
  expect broken_by("bo", db => hand_over(edit db, 0, :nobody)) == rule
  expect broken_by("cy", db => hand_over(edit db, 2, :accepted("cy"))) == rule
  expect broken_by("ann", db => alter(edit db, it => { it.voyage.miles = 9 })) == rule
  expect broken_by("ann", db => alter(edit db, it => { it.stage = :canceled })) == rule
}

test "only you accept a place, and only while you're qualified for it" {
  rule = "only you accept a place, and only while you're qualified for it"
  expect broken_by("meg", db => hand_over(edit db, 2, :accepted("meg"))) is none
  expect broken_by("meg", db => hand_over(edit db, 1, :accepted("bo"))) == rule
  expect broken_by("meg", db => hand_over(edit db, 0, :accepted("meg"))) == rule
  expect broken_by("meg", db => {
    alter(edit db, it => { it.places[0].needs = :ocean_skipper })
  }) == rule
}

test "nobody stays accepted for a new departure or destination" {
  planned = south([:nobody]).voyage
  moved = each(
    voyage("1970-01-02", "1970-01-09"),
    Voyage { ..planned, origin: "Knysna" },
    Voyage { ..planned, destination: "Rio" },
  )
  expect broken_by("meg", db => alter(edit db, it => { it.voyage = moved }))
    == "nobody stays accepted for a new departure or destination"
  expect broken_by("meg", db => {
    alter(edit db, it => { it.voyage = moved })
    hand_over(edit db, 0, :offered("ann"))
  }) is none
}

test "no delivery is removed, and a closed one is only restored as it was" {
  expect broken_by("meg", db => db.deliveries.remove("south"))
    == "no delivery is removed, and a closed one is only restored as it was"
  var before = sample()
  alter(edit before, it => { it = it.closed(each(:canceled, :logged("north"))) })
  expect delivery_rules.closed_ones_are_only_restored(sample(), before)

  // Bo's offer would be back.
  expect not delivery_rules.closed_ones_are_only_restored(before, sample())
  hand_over(edit before, 0, :nobody)
  expect not delivery_rules.closed_ones_are_only_restored(sample(), before)
}

fn closed_sample(stage: Stage) -> State {
  var db = sample()
  alter(edit db, it => { it = it.closed(stage) })
  db
}

fn reopen(edit db: State) {
  alter(edit db, it => { it.stage = :open })
}

test "only a manager restores a delivery, and only one that shows as canceled" {
  canceled = closed_sample(each(:canceled, :logged("deleted")))
  expect broken_from(canceled, "meg", db => reopen(edit db)) is none
  expect broken_from(canceled, "ann", db => reopen(edit db))
    == "only a manager plans, changes, cancels or restores a delivery"
  expect broken_from(closed_sample(:logged("north")), "meg", db => reopen(edit db))
    == "no delivery is removed, and a closed one is only restored as it was"
}

test "a canceled delivery changes only by opening again, with the details and places that it had" {
  rule = "no delivery is removed, and a closed one is only restored as it was"
  canceled = closed_sample(:canceled)
  expect broken_from(canceled, "meg", db => alter(edit db, it => { it.revision += 1 })) == rule
  expect broken_from(canceled, "meg", db => {
    reopen(edit db)
    alter(edit db, it => { it.voyage.miles = 9 })
  }) == rule

  (at, holder) = each((0, Holder.nobody), (1, Holder.offered("bo")), (2, Holder.accepted("meg")))
  expect broken_from(canceled, "meg", db => {
    reopen(edit db)
    hand_over(edit db, at, holder)
  }) == rule
}

fn log_south_as(edit db: State, passage_id: Str) {
  alter(edit db, it => { it = it.closed(:logged(passage_id)) })
}

test "only its skipper logs a delivery, as a passage that they have confirmed" {
  rule = "only its skipper logs a delivery, as a passage that they have confirmed"
  expect broken_by("ann", db => {
    log_as_ann(edit db, "1969-12-30", "1970-01-01")
    alter(edit db, it => { it = it.closed(:logged("new")) })
  }) is none

  expect broken_by("meg", db => {
    db.passages.put("new", Passage { ..passage_on("1969-12-30", "1970-01-01"), logger_id: "meg" })
    db.berths.put(("new", "meg"), Berth { is_confirmed: true })
    alter(edit db, it => { it = it.closed(:logged("new")) })
  }) == rule

  expect broken_by("ann", db => log_south_as(edit db, "north")) is none
  expect broken_by("ann", db => log_south_as(edit db, "new")) == rule
  expect broken_by("cy", db => log_south_as(edit db, "north")) == rule

  var before = sample()
  before.passages.put("next", Passage { ..passage_on("1969-12-30", "1970-01-01"), logger_id: "bo" })
  before.berths.put(("next", "bo"), Berth { is_confirmed: true })
  before.berths.put(("next", "ann"), Berth { is_confirmed: false })
  expect broken_from(before, "ann", db => log_south_as(edit db, "next")) == rule
}

test "nobody has two places on one delivery, or has accepted two at once" {
  expect broken_by("meg", db => hand_over(edit db, 2, :offered(each("ann", "bo"))))
    == "nobody has two places on one delivery"

  (departs, is_fair) = each(("1970-01-09", true), ("1970-01-08", false))
  var after = sample()
  after.deliveries.put("next", delivery_on(departs, "1970-01-12", [:accepted("ann")]))
  expect delivery_rules.no_double_booking(sample(), after) == is_fair
  after.deliveries.put("next", delivery_on(departs, "1970-01-12", [
    :offered("ann"), :accepted("bo"),
  ]))
  expect delivery_rules.no_double_booking(sample(), after)
}

test "restoring a delivery can't double-book its crew" {
  var canceled = closed_sample(:canceled)
  canceled.deliveries.put("next", delivery_on("1970-01-08", "1970-01-12", [:accepted("ann")]))
  expect broken_from(canceled, "meg", db => reopen(edit db))
    == "nobody has accepted two open deliveries at once"
}

test "no passage belongs to two deliveries" {
  var before = sample()
  before.deliveries.put("earlier", south([:accepted("ann")]).closed(:logged("north")))
  expect broken_from(before, "ann", db => log_south_as(edit db, "north"))
    == "no passage belongs to two deliveries"
}

test "only an open delivery has offers, and only for people in the firm" {
  rule = "only an open delivery has offers, and only for people in the firm"
  expect broken_by("meg", db => hand_over(edit db, 2, :offered("cy"))) is none
  expect broken_by("meg", db => hand_over(edit db, 2, :offered(each("wes", "lee", "dee")))) == rule
  expect broken_by("meg", db => db.people.put("bo", Person("bo", :left))) == rule
  expect broken_by("meg", db => alter(edit db, it => { it.stage = :canceled })) == rule
}

// ## Late presses

fn uncounted(user_id: Str, logged: Entry? = none, make_edit: fn(edit State)) -> Text? {
  broken_from(sample(), user_id, logged: logged, is_counted: false, make_edit)
}

test "no revision is taken back" {
  var before = sample()
  count_everything(edit before)
  expect broken_from(
    before,
    "meg",
    is_counted: false,
    db => db.revisions.remove(("accounts", "bo")),
  ) == "no revision is taken back"
}

test "each change of role, status or profile is counted" {
  rule = "each change of status or profile is counted"
  expect uncounted("meg", db => db.people.put("cy", Person("cy", :left))) == rule
  expect uncounted("meg", db => delete(edit db, "lee")) == rule
  expect uncounted("cy", db => db.people.put("cy", Person("Cyril", :active))) == rule

  var after = sample()
  revisions.raise(edit after, :account("bo"))
  expect revision_rules.roles_are_counted(sample(), after, [made("bo", :manager)])
  expect not revision_rules.roles_are_counted(sample(), after, [made("cy", :manager)])
}

test "each change to an appointment is counted" {
  ending = entry("meg", "ann", :ended_appointment)
  expect uncounted("meg", logged: ending, db => db.appointments.remove("ann"))
    == "each change to an appointment is counted"
}

test "each change to a passage or its crew is counted" {
  (rule, corrected) =
    ("each change to a passage or its crew is counted", passage_on("1969-06-02", "1969-06-09"))
  expect uncounted("meg", db => db.passages.put("north", corrected)) == rule
  expect uncounted("cy", db => db.berths.remove(("north", "cy"))) == rule
}

test "each change to a reference is counted" {
  rule = "each change to a reference is counted"
  expect uncounted("ann", db => db.advice.put("praise", Private("bo", "Reef early"))) == rule
  expect uncounted("ann", logged: entry("ann", "bo", :withdrew(:deckhand)), db => {
    db.references.remove("praise")
    revisions.raise(edit db, :reference("north", "ann", "cy"))
  }) == rule
}
