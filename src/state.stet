// What the server saves, and the rules that every change has to follow. Rows are held in memory,
// and each change is synced to a log on disk before the reply is sent.
import server/members
import server/private_rows { Private }
import server/saved_state
import server/store
import ./bookings
import ./delivery_rules
import ./revision_rules
import ./roles { Role }
import ./rows {
  Advice, Appointment, Berth, Delivery, Entry, Passage, Person, Reference, Revision, UserName,
}
import ./rules { Actor }

pub type State {
  pub people: store.Table<Text, Person> = store.Table(),             // by account id
  pub appointments: store.Table<Text, Appointment> = store.Table(),  // by sailor
  pub passages: store.Table<Text, Passage> = store.Table(),

  // By passage and sailor.
  pub berths: store.Table<(Text, Text), Berth, store.InMemory, BerthIndexes> = store.Table(),
  pub references: store.Table<Text, Reference, store.InMemory, ReferenceIndexes> = store.Table(),

  // By reference. Each row's owner is the sailor that it's for.
  pub advice: store.Table<Text, Private<Advice>> = store.Table(),

  // How often each reference has been reworded. That counts its advice, so the writer owns the row.
  pub rewordings: store.Table<Text, Private<Int>> = store.Table(),
  pub logbook: store.Table<Text, Entry, store.InMemory, EntryIndexes> = store.Table(),

  // The name that each deleted invitee had, by account id, for the logbook to show.
  pub deleted_invitees: store.Table<Text, UserName> = store.Table(),
  pub deliveries: store.Table<Text, Delivery, store.InMemory, DeliveryIndexes> = store.Table(),

  // These outlast what they're about. src/revisions.stet explains them.
  pub revisions: store.Table<(Text, Text), Revision> = store.Table(),
}

pub State is store.Tables

pub data BerthIndexes { sailor: store.Index<Text> }

pub BerthIndexes is store.Indexes<(Text, Text), Berth> {
  fn add_keys(edit self, key: (Text, Text), _berth: Berth) { @sailor.add(key.1) }
}

pub data ReferenceIndexes {
  sailor: store.Index<Text>,
  writer: store.Index<Text>,
  passage: store.Index<Text>,
  berth: store.Index<(Text, Text)>,           // the passage with its writer, and with its sailor
  occasion: store.Index<(Text, Text, Text)>,  // its passage, its writer and its sailor
}

pub ReferenceIndexes is store.Indexes<Text, Reference> {
  fn add_keys(edit self, _id: Text, row: Reference) {
    @sailor.add(row.sailor_id)
    @writer.add(row.writer_id)
    @passage.add(row.passage_id)
    @berth.add((row.passage_id, row.writer_id))
    @berth.add((row.passage_id, row.sailor_id))
    @occasion.add_unique((row.passage_id, row.writer_id, row.sailor_id))
  }
}

pub data EntryIndexes { person: store.Index<Text> }

pub EntryIndexes is store.Indexes<Text, Entry> {
  fn add_keys(edit self, _id: Text, entry: Entry) {
    ids = entry.changes.map(change => change.sailor_id) + [entry.actor_id, entry.sailor_id]
    for id in Set.of(ids) { @person.add(id) }
  }
}

// An open delivery is listed under everyone who has a place or an offer on it, and a logged one
// under its passage.
pub data DeliveryIndexes { holder: store.Index<Text>, passage: store.Index<Text> }

pub DeliveryIndexes is store.Indexes<Text, Delivery> {
  fn add_keys(edit self, _id: Text, delivery: Delivery) {
    claim every id: Text {
      @holder.has(id)
        == ((old @holder).has(id) or (delivery.stage is :open and delivery.is_held_by(id)))
    }

    claim every id: Text {
      @passage.has(id) == ((old @passage).has(id) or delivery.stage == :logged(id))
    }

    if delivery.stage is :logged(passage_id) { @passage.add(passage_id) }
    if delivery.stage is not :open { return }
    for place in delivery.places {
      if place.holder.sailor_id() is some(sailor_id) { @holder.add(sailor_id) }
    }
  }
}

pub const database = saved_state.Database<State>.new()

// People sign in with an email address that they've shown is theirs. Their session is in a cookie.
pub const store_options: saved_state.Options = saved_state.Options {
  members: members.Options {
    token_transport: :cookie,
    names: :confirmed_emails,
    top_role: Role.manager.rank(),  // so that a manager who leaves can be removed by another
  },
}

pub State is saved_state.Stored {
  keeps_members = true
  keeps_jobs = true
  staff_role = Role.manager.rank()

  // This runs after every change, and nothing is saved if a rule is broken. Each `proved require`
  // has `stet prove` show that no mutation even tries to break that rule.
  fn rules(before: State, after: State, edit tx: saved_state.Tx) {
    // A new table won't compile until it's listed here, as a reminder to give it a rule.
    State {
      people: _,
      appointments: _,
      passages: _,
      berths: _,
      references: _,
      advice: _,
      rewordings: _,
      logbook: _,
      deleted_invitees: _,
      deliveries: _,
      revisions: _,
    } = after

    actor = Actor { id: tx.user_id, is_manager: tx.role >= Role.manager.rank() }
    rules_for_people(before, after, edit tx, actor)
    rules_for_appointments(before, after, edit tx, actor)
    rules_for_passages(before, after, edit tx, actor)
    rules_for_references(before, after, edit tx, actor)
    rules_for_the_logbook(before, after, edit tx, actor)
    rules_for_deliveries(before, after, edit tx, actor)
    rules_for_late_presses(before, after, edit tx)

    // These are proved and never run, so they can speak of all the rows. The `if` lets off
    // state.tests, whose changes are wrong on purpose, and so can't be proved. It lets off nothing
    // that the server does, since package.stet forbids `skip_proof`.
    if not tx.skips_proof {
      proved require rules.entries_have_the_changes(before, after)
      proved require if rules.nobody_is_in_two_places(before) {
        rules.nobody_is_in_two_places(after)
      }

      proved require delivery_rules.new_bookings_are_free(before, after)
      proof delivery_rules.no_pair_clashes(before, after)
      proved require if bookings.nobody_is_double_booked(before) {
        bookings.nobody_is_double_booked(after)
      }
    }
  }

  // These are true of all the rows, so a new release also tests them on the rows that it starts
  // with.
  fn invariants(before: State, after: State, edit checks: saved_state.Checks) {
    // Passages
    checks.guard_rule("a berth's passage exists", rules.berths_have_passages(before, after))

    checks.guard_rule(
      "whoever logs a passage stays on its crew",
      rules.loggers_stay_aboard(before, after),
    )

    kept_apart =
      checks.keeps_rule("nobody is on two passages at once", rules.no_clashes(before, after))
    proved require kept_apart

    // References
    kept_shipmates = checks.keeps_rule(
      "a reference comes from a passage that both sailors have confirmed",
      rules.references_are_between_shipmates(before, after),
    )
    proved require kept_shipmates

    checks.guard_rule(
      "a berth that a reference rests on stays confirmed",
      rules.cited_berths_stay(before, after),
    )

    // Deliveries
    kept_one_place = checks.keeps_rule(
      "nobody has two places on one delivery",
      delivery_rules.one_place_each(before, after),
    )
    proved require kept_one_place

    kept_bookings = checks.keeps_rule(
      "nobody has accepted two open deliveries at once",
      delivery_rules.no_double_booking(before, after),
    )
    proved require kept_bookings

    kept_links = checks.keeps_rule(
      "no passage belongs to two deliveries",
      delivery_rules.one_delivery_each(before, after),
    )
    proved require kept_links

    checks.guard_rule(
      "only an open delivery has offers, and only for people in the firm",
      delivery_rules.offers_can_be_answered(before, after),
    )
  }
}

// ## The rules, by subject
// What each rule tests is in rules.stet, delivery_rules.stet or revision_rules.stet, and
// state.tests breaks it on purpose. Those files go in this order too, with a subject's invariants
// at its end.

fn rules_for_people(before: State, after: State, edit tx: saved_state.Tx, actor: Actor) {
  kept_own_profile = tx.keeps_rule(
    "a sailor changes only their own profile",
    rules.only_own_profile(before, after, actor),
  )
  proved require kept_own_profile

  kept_identity = tx.keeps_rule(
    "not even a manager edits someone else's profile",
    rules.only_owner_edits_profile(before, after, actor),
  )
  proved require kept_identity

  kept_letting_in = tx.keeps_rule(
    "only a manager lets someone in",
    rules.only_manager_lets_in(before, after, actor),
  )
  proved require kept_letting_in

  kept_returning = tx.keeps_rule(
    "whoever is let in is a sailor",
    rules.let_in_as_sailor(before, after, tx.members.new_roles()),
  )
  proved require kept_returning

  tx.guard_rule(
    "only someone who is in the firm is made a manager",
    rules.only_crew_is_made_manager(after, tx.members.new_roles()),
  )

  kept_names = tx.keeps_rule(
    "nobody takes the name of someone else in the firm",
    rules.only_free_names(before, after),
  )
  proved require kept_names

  kept_door = tx.keeps_rule(
    "someone who isn't in the firm changes nothing but their own account",
    rules.only_crew_acts(before, after, actor),
  )
  proved require kept_door

  kept_leavers = tx.keeps_rule(
    "only someone who is in the firm is appointed or named on a passage",
    rules.only_crew_is_named(before, after),
  )
  proved require kept_leavers

  kept_roll = tx.keeps_rule(
    "whoever comes off the roll leaves their name, and no appointment or berth",
    rules.only_a_name_is_left(before, after),
  )
  proved require kept_roll

  kept_deleted_names = tx.keeps_rule(
    "a deleted invitee keeps the name that they had",
    rules.deleted_names_are_true(before, after),
  )
  proved require kept_deleted_names

  tx.guard_rule("a deleted invitee never comes back", rules.deleted_stay_deleted(before, after))
}

fn rules_for_appointments(before: State, after: State, edit tx: saved_state.Tx, actor: Actor) {
  kept_appointing = tx.keeps_rule(
    "only a manager changes an appointment, and never their own",
    rules.only_manager_appoints(before, after, actor),
  )
  proved require kept_appointing
}

fn rules_for_passages(before: State, after: State, edit tx: saved_state.Tx, actor: Actor) {
  kept_arrival = tx.keeps_rule(
    "a passage is logged only after it has arrived",
    rules.only_arrived_passages(before, after, tx.now),
  )
  proved require kept_arrival

  kept_years =
    tx.keeps_rule("no passage is dated before 1900", rules.only_full_years(before, after))
  proved require kept_years

  kept_own_berth = tx.keeps_rule(
    "only you can confirm that you were aboard, or take that back",
    rules.only_own_confirmation(before, after, actor),
  )
  proved require kept_own_berth

  tx.guard_rule(
    "a passage that a shipmate has confirmed is changed only by a manager",
    rules.confirmed_passage_is_settled(before, after, actor),
  )
}

fn rules_for_references(before: State, after: State, edit tx: saved_state.Tx, actor: Actor) {
  kept_authorship = tx.keeps_rule(
    "nobody vouches for themselves, or in someone else's name",
    rules.only_vouches_for_others(before, after, actor),
  )
  proved require kept_authorship

  kept_own_level =
    tx.keeps_rule("nobody vouches above their own level", rules.only_up_to_own_level(before, after))
  proved require kept_own_level

  kept_withdrawal = tx.keeps_rule(
    "only its writer withdraws or rewords a reference",
    rules.only_writer_changes(before, after, actor),
  )
  proved require kept_withdrawal

  kept_rewording = tx.keeps_rule(
    "a reference has the time that its public words last changed",
    rules.rewording_is_dated(before, after, tx.now),
  )
  proved require kept_rewording

  kept_advice = tx.keeps_rule(
    "advice is changed only by its reference's writer, and goes when that does",
    rules.advice_follows_reference(before, after, actor),
  )
  proved require kept_advice
}

fn rules_for_the_logbook(before: State, after: State, edit tx: saved_state.Tx, actor: Actor) {
  kept_logbook = tx.keeps_rule(
    "nobody alters the logbook",
    after.logbook.all_old_rows(before.logbook, _ => false),
  )
  proved require kept_logbook

  kept_logging = tx.keeps_rule(
    "every appointment, reference and withdrawal goes in the logbook",
    rules.deeds_are_logged(before, after),
  )
  proved require kept_logging

  kept_entries = tx.keeps_rule(
    "an entry in the logbook says who did what, to whom and when",
    rules.entries_are_true(before, after, actor, tx.now),
  )
  proved require kept_entries
}

fn rules_for_deliveries(before: State, after: State, edit tx: saved_state.Tx, actor: Actor) {
  kept_planning = tx.keeps_rule(
    "only a manager plans, changes, cancels or restores a delivery",
    delivery_rules.only_manager_plans(before, after, actor),
  )
  proved require kept_planning

  kept_departure = tx.keeps_rule(
    "a new delivery departs today or later",
    delivery_rules.only_planned_ahead(before, after, tx.now),
  )
  proved require kept_departure

  kept_acceptance = tx.keeps_rule(
    "only you accept a place, and only while you're qualified for it",
    delivery_rules.only_own_acceptance(before, after, actor),
  )
  proved require kept_acceptance

  kept_asking_again = tx.keeps_rule(
    "nobody stays accepted for a new departure or destination",
    delivery_rules.new_departure_is_offered_again(before, after),
  )
  proved require kept_asking_again

  kept_closed = tx.keeps_rule(
    "no delivery is removed, and a closed one is only restored as it was",
    delivery_rules.closed_ones_are_only_restored(before, after),
  )
  proved require kept_closed

  kept_skipper = tx.keeps_rule(
    "only its skipper logs a delivery, as a passage that they have confirmed",
    delivery_rules.only_skipper_logs(before, after, actor),
  )
  proved require kept_skipper
}

fn rules_for_late_presses(before: State, after: State, edit tx: saved_state.Tx) {
  kept_revisions =
    tx.keeps_rule("no revision is taken back", revision_rules.none_is_taken_back(before, after))
  proved require kept_revisions

  tx.guard_rule(
    "each change of role is counted",
    revision_rules.roles_are_counted(before, after, tx.members.new_roles()),
  )

  counted_people = tx.keeps_rule(
    "each change of status or profile is counted",
    revision_rules.people_are_counted(before, after),
  )
  proved require counted_people

  counted_appointments = tx.keeps_rule(
    "each change to an appointment is counted",
    revision_rules.appointments_are_counted(before, after),
  )
  proved require counted_appointments

  counted_passages = tx.keeps_rule(
    "each change to a passage or its crew is counted",
    revision_rules.passages_are_counted(before, after),
  )
  proved require counted_passages

  counted_references = tx.keeps_rule(
    "each change to a reference is counted",
    revision_rules.references_are_counted(before, after),
  )
  proved require counted_references
}
