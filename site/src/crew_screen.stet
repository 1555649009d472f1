// Everyone in the firm, for choosing a crew.
import avatar { Avatar }
import locale
import extra/data_table { DataTable, FilterOption }
import ../../share/level { Level }
import ../../src/crew { CrewRow }
import ./layout { Shell }
import ./parts { LevelTag }

view CrewScreen(edit with_leavers: Bool = false) at "/crew" in Shell {
  live everyone = await Server.crew.list()
  live rows = @everyone.filter(row => @with_leavers or not row.has_left)
  live levels =
    Level.all.reversed().map(level => FilterOption { value: level.name, label: level.title })
  live columns = [
    data_table.column("name", "Sailor", also_shows: ["home_port"]),
    data_table.column("level", "Level", options: @levels),
    data_table.column("miles", "Miles"),
    data_table.column("passages", "Passages"),
    data_table.column("last_arrived", "Last arrival"),
  ]
  live table = data_table.table(@rows, row => row.id, @columns, default_sort: "-level,name")

  <title>"Crew"</title>
  <hgroup><h1>"Crew"</h1><p>"Open a profile to see the references behind a level."</p></hgroup>
  <dl class="stats">
    for level in Level.all.reversed() {
      <div>
        <dt><LevelTag level={level}/></dt><dd>"{@rows.count(row => row.level == level)}"</dd>
      </div>
    }
  </dl>
  <DataTable table={@table} label="Crew">
    view filters() {
      if @everyone.any(row => row.has_left) {
        <label class="tick">
          <input type="checkbox" checked={edit @with_leavers}/>"Include those who've left"
        </label>
      }
    }
    view cell(row, field) { <Cell row={row} field={field}/> }
  </DataTable>
}

view Cell(row: CrewRow, field: Text) {
  match field {
    "name" => <div class="row who">
      <Avatar name={row.name}/>
      <div class="two-lines">
        <a class="row-link" href="/crew/{row.id}">{row.name}</a>
        <small>
          {if row.has_left { "Has left the firm" } else { row.home_port }}
        </small>
      </div>
    </div>
    "level" => <span class="row">
      <LevelTag level={row.level}/>
      if row.is_appointed { <span class="badge">"Appointed"</span> }
    </span>
    "miles" => "{row.miles.with_commas()}"
    "passages" => "{row.passages}"
    else => "{row.last_arrived.map(day => locale.date(day)) else "None yet"}"
  }
}
