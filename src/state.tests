// These tests break each rule on purpose. The mutations never do, so nothing else would notice if a
// rule were weakened or removed.

fn sample() -> State {
  var firm = State {}
  for id in ["meg", "ann", "bo"] { firm.people.insert(id, Person("Someone", :active)) }
  firm.appointments.insert("ann", appointed_by("meg"))
  firm
}

// Returns the name of the rule that this edit of the sample breaks. Meg is the manager.
fn broken_by(user_id: Str, make_edit: fn(edit State)) -> Text? {
  before = sample()
  role = if user_id == "meg" { Role.manager } else { Role.sailor }
  var after = copy before, tx = saved_state.fake_tx(user_id, Moment.epoch(), role.rank())
  make_edit(edit after)
  saved_state.run_rules(before, after, edit tx)
  tx.broken_rule.map(rule => "{rule.text()}")
}

test "a sailor changes only their own profile" {
  renamed = Person("Ann", :active)
  expect broken_by(each("ann", "meg"), db => db.people.put("ann", renamed)) is none
  expect broken_by("bo", db => db.people.put("ann", renamed))
    == "a sailor changes only their own profile"
}

test "only a manager lets someone in" {
  expect broken_by("di", db => db.people.put("di", Person("Di", :waiting))) is none
  expect broken_by("meg", db => db.people.put("di", Person("Di", :active))) is none
  expect broken_by("di", db => db.people.put("di", Person("Di", :active)))
    == "only a manager lets someone in"
}

fn appointed_by(manager_id: Str) -> Appointment {
  Appointment { level: :coastal_skipper, reason: "", manager_id, made_at: Moment.epoch() }
}

test "only a manager changes an appointment, and never their own" {
  rule = "only a manager changes an appointment, and never their own"
  expect broken_by("meg", db => db.appointments.put("bo", appointed_by("meg"))) is none
  expect broken_by("meg", db => db.appointments.put("meg", appointed_by("meg"))) == rule
  expect broken_by("meg", db => db.appointments.put("bo", appointed_by("ann"))) == rule
  expect broken_by("ann", db => db.appointments.put("bo", appointed_by("ann"))) == rule
  expect broken_by("bo", db => db.appointments.remove("ann")) == rule
}
