// Joining, signing in, and a user's own account.
import calls { Edit, Seen }
import server/backend { Password, Session, User }
import ../share/joining { anyone_may_join }
import ./access
import ./account_mail
import ./names
import ./revisions
import ./rows { Person, Profile, UserName }
import ./state { database, State }

pub data Me { id: Text, profile: Profile, revision: Int, is_manager: Bool, is_waiting: Bool }

export query me(user: User, db: State) -> Me {
  Person { profile, status } = access.own_row(db, user)
  Me {
    id: user.id,
    profile,
    revision: revisions.of(db, :profile(user.id)),
    is_manager: access.is_manager(user),
    is_waiting: status is :waiting,
  }
}

export mutation edit_profile(
  user: User,
  edit db: State,
  seen: Seen<Int>,
  change: Edit<Profile>,
) -> Profile {
  var person = access.own_row(db, user)
  profile = change.over(person.profile)
  revisions.decide(edit db, :profile(user.id), seen)
  if profile.name != person.profile.name {
    names.check_is_plain(profile.name)
    if person.status.is_listed { names.check_is_free(db, user.id, profile.name) }
  }

  person.profile = profile
  db.people.put(user.id, person)
  person.profile
}

// The page calls this twice: the first call mails a code, and the second brings it. Without that, a
// stranger could take someone's address, and be given their records by a manager who goes by it.
// The function that's passed last runs in the transaction that adds the user. It can refuse them or
// save rows.
export mutation join(
  edit session: Session,
  name: UserName,
  email: Text,
  password: Password,
  code: Text?,
) by anyone {
  safe to repeat

  if not anyone_may_join { fail calls.forbidden("You need an invitation to join.") }
  names.check_is_plain(name)
  account_mail.check_can_send()
  backend.sign_up_with_code(edit session, email, password, code, database, (draft, user) => {
    draft.state.people.insert(user.id, Person(name, :waiting))
  })
}

export mutation sign_in(edit session: Session, email: Text, password: Password) by anyone {
  safe to repeat

  backend.sign_in(edit session, email, password, database)
}

export mutation change_password(
  edit session: Session,
  user: User,
  old_password: Password,
  new_password: Password,
) {
  backend.change_password(edit session, user, old_password, new_password, database, (_, _) => {})
}
