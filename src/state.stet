// What the server saves, and the rules that every change has to follow. Rows are held in memory,
// and each change is synced to a log on disk before the reply is sent.
import server/members
import server/saved_state
import server/store
import ./roles { Role }
import ./rows { Appointment, Person }
import ./rules

pub type State {
  pub people: store.Table<Text, Person> = store.Table(),             // by account id
  pub appointments: store.Table<Text, Appointment> = store.Table(),  // by sailor
}

pub State is store.Tables

// Whether any row but their own names this person.
pub fn State.mentions(self, person_id: Str) -> Bool { @appointments.has(person_id) }

pub const database = saved_state.Database<State>.new()

// People sign in with an email address that they've shown is theirs. Their session is in a cookie.
pub const store_options: saved_state.Options = saved_state.Options {
  members: members.Options {
    token_transport: :cookie,
    names: :confirmed_emails,
    top_role: Role.manager.rank(),  // so that a manager who leaves can be removed by another
  },
}

pub State is saved_state.Stored {
  keeps_members = true
  keeps_jobs = true
  staff_role = Role.manager.rank()

  // This runs after every change, and nothing is saved if a rule is broken. Each `proved require`
  // has `stet prove` show that no mutation even tries to break that rule.
  fn rules(before: State, after: State, edit tx: saved_state.Tx) {
    // A new table won't compile until it's listed here, as a reminder to give it a rule.
    State { people: _, appointments: _ } = after
    actor = rules.Actor { id: tx.user_id, is_manager: tx.role >= Role.manager.rank() }

    kept_own_profile = tx.keeps_rule(
      "a sailor changes only their own profile",
      rules.only_own_profile(before, after, actor),
    )
    proved require kept_own_profile

    kept_letting_in = tx.keeps_rule(
      "only a manager lets someone in",
      rules.only_manager_lets_in(before, after, actor),
    )
    proved require kept_letting_in

    kept_appointing = tx.keeps_rule(
      "only a manager changes an appointment, and never their own",
      rules.only_manager_appoints(before, after, actor),
    )
    proved require kept_appointing
  }
}
