// The appointments that every level rests on. Everyone can read them, and managers change them.
import extra/data_table { DataTable }
import ../../src/account
import ../../src/appointments
import ../../src/roll { Sailor }
import ./appointment_dialog { AppointmentDialog }
import ./layout { Shell }
import ./parts { day_of, LevelTag, SailorLink, SailorPicker }

view AppointmentsScreen() at "/appointments" in Shell {
  live me = await Server.account.me()
  live rows = await Server.appointments.list()
  var appointing: Sailor? = none
  live columns = [
    data_table.column("sailor.name", "Sailor", cell_class: "wrap", also_shows: ["reason"]),
    data_table.column("level", "Appointed as"),
    data_table.column("made_at", "Appointed", also_shows: ["manager"]),
    data_table.column("dependents", "Levels that rest on it"),
    data_table.actions_column("Change", width: 110),
  ]
  live table =
    data_table.table(@rows, row => row.sailor.id, @columns, default_sort: "-level,sailor.name")

  <title>"Appointments"</title>
  <header>
    <hgroup>
      <h1>"Appointments"</h1>
      <p>"The manager gives these levels directly. Every other level traces back to them."</p>
    </hgroup>
    if @me.is_manager {
      <SailorPicker label="Appoint someone" on.pick={@appointing = value}/>
    }
  </header>
  <DataTable
    table={@table}
    label="Appointments"
    empty="Nobody has been appointed yet. It takes two appointments before anyone can earn a level."
  >
    view cell(row, field) {
      match field {
        "sailor.name" => <div class="two-lines">
          <SailorLink sailor={row.sailor}/><small>{row.reason}</small>
        </div>
        "level" => <LevelTag level={row.level}/>
        "made_at" => <div class="two-lines">
          {day_of(row.made_at)}<small>"by {row.manager}"</small>
        </div>
        "dependents" => "{row.dependents}"
        else => if row.may_change {
          <button
            class="small ghost"
            aria-label="Change {row.sailor.name}'s appointment"
            on.click={@appointing = row.sailor}
          >
            "Change"
          </button>
        }
      }
    }
  </DataTable>
  if @appointing is some(sailor) {
    <AppointmentDialog sailor={sailor} key={sailor.id} on.close={@appointing = none}/>
  }
}
