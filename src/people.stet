// What managers do to other people's accounts. Managers can demote or disable each other, but
// nobody can change their own account here, so a manager is always left.
//
// Nothing here sets a password or an address, since whoever can do that can sign in as anyone, and
// read what's private to them. People choose their own passwords, by a link that's mailed to them.
import calls { Seen }
import fields
import server/backend { Staff, Tx }
import server/members
import server/password_reset
import ./access
import ./account_mail
import ./berths
import ./crewing
import ./names
import ./revisions
import ./roles
import ./roles { Role }
import ./rows { Person, Status, UserName }
import ./state { database, State }

// If the role went to whoever joined first, a stranger could take over a new server. If no manager
// can sign in, a new ADMIN_EMAIL adds another, who can then disable the old ones.
pub fn add_first_manager() {
  members.add_admin_from_env_with(
    "ADMIN_EMAIL",
    "ADMIN_PASSWORD",
    database,
    Role.manager.rank(),
    (draft, manager) => {
      // The proof of the rules doesn't know this by itself.
      if draft.tx.role < Role.manager.rank() { panic("the first manager is added as a manager") }
      name = names.for_new_manager(draft.state, manager.id)
      draft.state.people.insert(manager.id, Person(name, :active))
    },
  )
}

pub data Account {
  key id: Text,
  name: Text,
  email: Text,
  role: Role,
  status: Status,
  is_invited: Bool,
  may_change: Bool,
  revision: Int,
}

pub Account is fields.Fields

export query list(staff: Staff) -> List<Account> {
  // This is read before the members, so that no revision is newer than the role beside it.
  earlier = database.state()
  database.members().list().items.map(member => {
    person = access.anyone(database.state(), staff, member.id)
    Account {
      id: member.id,
      name: person.profile.name,
      email: member.name,
      role: roles.with_rank(member.role),
      status: person.status,
      is_invited: member.invited,
      may_change: member.id != staff.id,
      revision: revisions.of(earlier, :account(member.id)),
    }
  })
}

// What an invitation brings back, since it may be for someone who isn't in the list.
export query revision(_: Staff, db: State) -> Int { revisions.latest_in(db, :accounts) }

// Adds someone, mails them a link, and returns their id. Until they've used the link, inviting them
// again by the same name sends a new one.
export mutation invite(
  staff: Staff,
  edit db: State,
  edit tx: Tx,
  seen: Seen<Int>,
  name: UserName,
  email: Text,
  role: Role,
) -> Text {
  // An invitation has the role that was given last, even if it had a higher one before.
  claim if succeeds {
    tx.members.new_roles().last() == members.NewRole { id: result, role: role.rank() }
  }

  account_mail.check_can_send()
  member = password_reset.invite(edit tx, email, members.as_staff(staff), database)
  revisions.check(db, :deleted_invitation(member.name), seen)
  revisions.decide(edit db, :account(member.id), seen)
  members.set_role(edit tx, member.id, role.rank(), members.as_staff(staff), database)
  if db.people.get(member.id)?.profile.name is some(invited) {
    if names.key(invited) != names.key(name) {
      fail calls.invalid(
        "That address already has an invitation for {invited}. Use that name to send it again.",
        field: "email",
      )
    }
  } else {
    names.check_is_free(db, member.id, name)
    db.people.insert(member.id, Person(name, :active))
  }

  member.id
}

// Removes someone who has never accepted, which ends their link and frees their name and address.
export mutation withdraw(staff: Staff, edit db: State, edit tx: Tx, id: Text, seen: Seen<Int>) {
  name = access.anyone(db, staff, id).profile.name
  email = tx.members.get(id)?.name else panic("everyone on the roll has an account")

  // This refuses anyone who has accepted. It comes first so that no appointment is ended in vain.
  members.withdraw_invitation(edit tx, id, members.as_staff(staff), database)
  if db.appointments.has(id) {
    fail calls.invalid("{name} holds an appointment. End it first, under Appointments.")
  }

  passage_ids = berths.naming(db, id)
  for done, passage_id in passage_ids {
    invariant every key, berth in db.berths.contents() { (old db).berths.row(key) == berth }
    invariant every key, berth in (old db).berths.contents() {
      key.1 == id or db.berths.row(key) == berth
    }

    invariant every earlier in passage_ids[..done] { db.berths.row((earlier, id)) is none }

    // The proof of the rules doesn't know this by itself.
    if berths.is_confirmed(db, passage_id, id) {
      panic("someone who has never signed in has confirmed no passage")
    }

    db.berths.remove((passage_id, id))
  }

  crewing.end_offers(edit db, id)
  db.people.remove(id)
  db.deleted_invitees.put(id, name)
  revisions.decide(edit db, :account(id), seen)
  revisions.raise(edit db, :deleted_invitation(email))
}

export mutation set_role(
  staff: Staff,
  edit db: State,
  edit tx: Tx,
  id: Text,
  seen: Seen<Int>,
  role: Role,
) {
  claim if succeeds and role is :manager { db.people.row(id)?.status == :active }

  if role is :manager and access.anyone(db, staff, id).status is not :active {
    fail calls.invalid("Let them in before you make them a manager.")
  }

  revisions.decide(edit db, :account(id), seen)
  members.set_role(edit tx, id, role.rank(), members.as_staff(staff), database)
}

// For a newcomer, or for someone who has come back. Either way they begin as a sailor.
export mutation let_in(staff: Staff, edit db: State, edit tx: Tx, id: Text, seen: Seen<Int>) {
  person = access.anyone(db, staff, id)
  revisions.decide(edit db, :account(id), seen)
  if not person.status.is_listed { names.check_is_free(db, id, person.profile.name) }
  if person.status is not :active {
    members.set_role(edit tx, id, Role.sailor.rank(), members.as_staff(staff), database)
  }

  members.enable(edit tx, id, members.as_staff(staff), database)
  db.people.put(id, Person { ..person, status: :active })
}

// Turns a newcomer away, or marks someone as having left. Either way they can't sign in again.
export mutation shut_out(staff: Staff, edit db: State, edit tx: Tx, id: Text, seen: Seen<Int>) {
  person = access.anyone(db, staff, id)
  revisions.decide(edit db, :account(id), seen)
  members.disable(edit tx, id, members.as_staff(staff), database)
  status = if person.status.is_listed { Status.left } else { Status.turned_away }
  db.people.put(id, Person { ..person, status })
  crewing.end_offers(edit db, id)
}
