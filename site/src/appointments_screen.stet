// The appointments that every level rests on. Everyone can read them, and managers change them.
import fields
import extra/data_table { DataTable }
import ../../src/account
import ../../src/appointments { AppointmentRow }
import ../../src/roll { Sailor }
import ./appointment_dialog { AppointmentDialog }
import ./layout { Shell }
import ./parts { day_of, LevelTag, SailorLink, SailorPicker }
import ./tables { no_such_column }

data Row { saved: AppointmentRow, day: Text, by_whom: Text }

Row is fields.Fields

view AppointmentsScreen() at "/appointments" in Shell {
  live me = await Server.account.me()
  live all = await Server.appointments.list()
  live rows = @all.map(it => Row { saved: it, day: day_of(it.made_at), by_whom: "by {it.manager}" })
  var appointing: Sailor? = none
  live columns = [
    data_table.column("saved.sailor.name", "Sailor", cell_class: "wrap", also_shows: [
      "saved.reason",
    ]),
    data_table.column("saved.level", "Appointed as"),
    data_table.column("saved.made_at", "Appointed", searchable: false, also_shows: [
      "day", "by_whom",
    ]),
    data_table.column("saved.dependents", "Levels that rest on it"),
    data_table.actions_column("Change", width: 110),
  ]
  live table = data_table.table(
    @rows,
    row => row.saved.sailor.id,
    @columns,
    default_sort: "-saved.level,saved.sailor.name",
  )

  <title>"Appointments"</title>
  <header>
    <hgroup>
      <h1>"Appointments"</h1>
      <p>"The manager gives these levels directly. Every other level traces back to them."</p>
    </hgroup>
    if @me.is_manager {
      <SailorPicker label="Appoint someone" on.pick={@appointing = value}/>
    }
  </header>
  <DataTable
    table={@table}
    label="Appointments"
    empty="Nobody has been appointed yet. It takes two appointments before anyone can earn a level."
  >
    view cell(row, field) {
      match field {
        "saved.sailor.name" => <div class="two-lines">
          <SailorLink sailor={row.saved.sailor}/><small>{row.saved.reason}</small>
        </div>
        "saved.level" => <LevelTag level={row.saved.level}/>
        "saved.made_at" => <div class="two-lines">
          {row.day}<small>{row.by_whom}</small>
        </div>
        "saved.dependents" => "{row.saved.dependents}"
        "actions" => if row.saved.may_change {
          <button
            class="small ghost"
            aria-label="Change {row.saved.sailor.name}'s appointment"
            on.click={@appointing = row.saved.sailor}
          >
            "Change"
          </button>
        }
        else => "{no_such_column(field)}"
      }
    }
  </DataTable>
  if @appointing is some(sailor) {
    <AppointmentDialog sailor={sailor} key={sailor.id} on.close={@appointing = none}/>
  }
}
