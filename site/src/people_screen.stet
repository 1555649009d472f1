// The manager's list of accounts. For anyone else the query is refused, and they get the error
// page.
import calls
import fields
import extra/data_table { DataTable }
import widgets/dialog
import widgets/toasts
import ../../src/people { Account }
import ../../src/roles { Role }
import ./layout { Field, Shell }
import ./parts { as_shown }
import ./tables { no_such_column }

data Row { person: Account, status_word: Text }

Row is fields.Fields

view PeopleScreen() at "/people" in Shell {
  live everyone = await Server.people.list()
  live revision = await Server.people.revision()
  live rows = @everyone.map(person => Row { person, status_word: status_word(person) })
  live columns = [
    data_table.column("person.name", "Name", also_shows: ["person.email"]),
    data_table.column("person.role", "Role"),
    data_table.column("person.status", "Status", searchable: false, also_shows: ["status_word"]),
    data_table.actions_column("Actions", width: 330),
  ]
  live table = data_table.table(
    @rows,
    row => row.person.id,
    @columns,
    default_sort: "person.status,person.name",
  )

  <title>"People"</title>
  <hgroup>
    <h1>"People"</h1>
    <p>
      "Check who a newcomer is before you let them in, since each account counts as one person."
    </p>
  </hgroup>
  <InviteForm revision={@revision}/>
  <DataTable table={@table} label="People">
    view cell(row, field) {
      person = row.person
      match field {
        "person.name" => <div class="two-lines">{person.name} <small>{person.email}</small></div>
        "person.role" => {
          if person.role is :manager { "Manager" } else { "Sailor" }
        }
        "person.status" => <StatusWord person={person}/>
        "actions" => if person.may_change { <AccountButtons person={person}/> }
        else => "{no_such_column(field)}"
      }
    }
  </DataTable>
}

fn status_word(person: Account) -> Text {
  if person.status is :active and person.is_invited { "Invited" } else { person.status.label }
}

view StatusWord(person: Account) {
  tone: Literal = match person.status {
    :active => if person.is_invited { "primary" } else { "success" }
    :waiting => "warning"
    :turned_away | :left => ""
  }

  <span class="status {tone}">{status_word(person)}</span>
}

view AccountButtons(person: Account) {
  live decision = calls.deciding_on(person.revision)
  live other_role = if person.role is :manager { Role.sailor } else { Role.manager }

  fn change_role(role: Role) {
    detail = "A manager can appoint anyone else to any level, and can demote or remove you."
    if role is :sailor
        or await dialog.confirm(
          "Make {person.name} a manager?",
          detail: detail,
          accept: "Make them a manager",
        ) {
      await Server.people.set_role(person.id, @decision.seen, role)
    }
  }

  fn mark_as_left() {
    detail = "They can't sign in again until you let them back in. Their level stays, and their references go on counting."
    if await dialog.confirm("Has {person.name} left?", detail: detail, accept: "They've left") {
      await Server.people.shut_out(person.id, @decision.seen)
    }
  }

  fn delete() {
    if await dialog.confirm(
      "Delete {person.name}'s invitation?",
      detail: "Their link will stop working, and they'll come off every list and passage.",
      accept: "Delete invitation",
      is_destructive: true,
    ) {
      await Server.people.withdraw(person.id, @decision.seen)
    }
  }

  <div class="row cell-buttons">
    if person.status is :active {
      <button
        class="small"
        aria-label="Make {person.email} a {@other_role.name}"
        on.click={await change_role(@other_role)}
      >
        "Make {@other_role.name}"
      </button>
      <button
        class="small"
        aria-label="Mark {person.email} as having left"
        on.click={await mark_as_left()}
      >
        "Mark as left"
      </button>
    } else {
      <button
        class="small"
        aria-label="Let {person.email} in"
        on.click={await Server.people.let_in(person.id, @decision.seen)}
      >
        "Let in"
      </button>
    }
    if person.status is :waiting {
      <button
        class="small ghost"
        aria-label="Turn {person.email} away"
        on.click={await Server.people.shut_out(person.id, @decision.seen)}
      >
        "Turn away"
      </button>
    }
    if person.is_invited {
      <button class="small ghost" aria-label="Delete {person.email}" on.click={await delete()}>
        "Delete"
      </button>
    }
  </div>
}

view InviteForm(revision: Int) {
  <form
    class="card invite"
    on.submit={
      _ = await Server.people.invite(as_shown(revision), form)
      form.reset()
      toasts.show("The invitation is on its way.", kind: :success)
    }
  >
    <Field label="Their name" name="name" required autocomplete="off"/>
    <Field label="Their email" name="email" type="email" required autocomplete="off"/>
    <label>
      "Their role"
      <select name="role">
        <option value={Role.sailor}>"Sailor"</option>
        <option value={Role.manager}>"Manager, who can appoint and remove anyone else"</option>
      </select>
    </label>
    <button class="primary">"Invite"</button>
  </form>
}
