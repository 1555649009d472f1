// Everyone in the firm, for choosing a crew.
import avatar { Avatar }
import fields
import locale
import extra/data_table { DataTable, FilterOption }
import ../../share/level { Level }
import ../../src/crew { CrewRow }
import ./layout { Shell }
import ./parts { LevelTag, title_of }
import ./tables { no_such_column }

data Row { sailor: CrewRow, note: Text, level_words: Text, last_arrival: Text }

Row is fields.Fields

const appointed = "Appointed"

fn Row.new(sailor: CrewRow) -> Row {
  Row {
    sailor,
    note: if sailor.has_left { "Has left the firm" } else { sailor.home_port },
    level_words: "{title_of(sailor.level)} {if sailor.is_appointed { appointed } else { "" }}",
    last_arrival: sailor.last_arrived.map(day => locale.date(day)) else "None yet",
  }
}

view CrewScreen(edit with_leavers: Bool = false) at "/crew" in Shell {
  live everyone = await Server.crew.list()
  live rows = @everyone.filter(row => @with_leavers or not row.has_left).map(it => Row(it))
  live levels =
    Level.all.reversed().map(level => FilterOption { value: level.name, label: level.title })
  live columns = [
    data_table.column("sailor.name", "Sailor", also_shows: ["note"]),
    data_table.column("sailor.level", "Level", options: @levels, searchable: false, also_shows: [
      "level_words",
    ]),
    data_table.column("sailor.miles", "Miles"),
    data_table.column("sailor.passages", "Passages"),
    data_table.column("sailor.last_arrived", "Last arrival", also_shows: ["last_arrival"]),
  ]
  live table = data_table.table(
    @rows,
    row => row.sailor.id,
    @columns,
    default_sort: "-sailor.level,sailor.name",
  )

  <title>"Crew"</title>
  <hgroup><h1>"Crew"</h1><p>"Open a profile to see the references behind a level."</p></hgroup>
  <dl class="stats">
    for level in Level.all.reversed() {
      <div>
        <dt><LevelTag level={level}/></dt><dd>"{@rows.count(row => row.sailor.level == level)}"</dd>
      </div>
    }
  </dl>
  <DataTable table={@table} label="Crew">
    view filters() {
      if @everyone.any(row => row.has_left) {
        <label class="tick">
          <input type="checkbox" checked={edit @with_leavers}/>"Include those who've left"
        </label>
      }
    }
    view cell(row, field) { <Cell row={row} field={field}/> }
  </DataTable>
}

view Cell(row: Row, field: Text) {
  sailor = row.sailor

  match field {
    "sailor.name" => <div class="row who">
      <Avatar name={sailor.name}/>
      <div class="two-lines">
        <a class="row-link" href="/crew/{sailor.id}">{sailor.name}</a>
        <small>{row.note}</small>
      </div>
    </div>
    "sailor.level" => <span class="row">
      <LevelTag level={sailor.level}/>
      if sailor.is_appointed { <span class="badge">{appointed}</span> }
    </span>
    "sailor.miles" => "{sailor.miles.with_commas()}"
    "sailor.passages" => "{sailor.passages}"
    "sailor.last_arrived" => "{row.last_arrival}"
    else => "{no_such_column(field)}"
  }
}
