// The firm's passages, and the form for logging one.
import drafts
import editing { Draft }
import fields
import icons { Icon }
import locale
import router
import text_search
import extra/data_table { DataTable }
import widgets/combobox
import ../../src/crew
import ../../src/passage_views { PassageRow }
import ../../src/passages
import ../../src/rows { Voyage }
import ./layout { Shell }
import ./parts { as_shown }
import ./tables { no_such_column }
import ./voyage_parts { route, VoyageFields }

data Row { passage: PassageRow, route: Text }

Row is fields.Fields

view PassagesScreen(edit only_mine: Bool = false) at "/passages" in Shell {
  live all = await Server.passage_views.list()
  live rows = @all
    .filter(row => row.is_mine or not @only_mine)
    .map(it => Row { passage: it, route: route(it.voyage) })
  live columns = [
    data_table.column("passage.voyage.destination", "Passage", also_shows: [
      "route", "passage.voyage.yacht",
    ]),
    data_table.column("passage.crew", "Confirmed crew", sortable: false, cell_class: "wrap"),
    data_table.column("passage.voyage.arrived", "Arrived"),
    data_table.column("passage.voyage.miles", "Miles"),
  ]
  live table = data_table.table(
    @rows,
    row => row.passage.id,
    @columns,
    default_sort: "-passage.voyage.arrived",
  )

  <title>"Passages"</title>
  <header>
    <hgroup>
      <h1>"Passages"</h1>
      <p>"Shipmates can vouch for each other once they've both confirmed a passage."</p>
    </hgroup>
    <a class="button primary" href="/log-passage"><Icon name={icons.plus}/>"Log a passage"</a>
  </header>
  <DataTable table={@table} label="Passages" empty="There are no passages here yet.">
    view filters() {
      <label class="tick"><input type="checkbox" checked={edit @only_mine}/>"Only mine"</label>
    }
    view cell(row, field) {
      match field {
        "passage.voyage.destination" => <div class="two-lines">
          <a class="row-link" href="/passages/{row.passage.id}">{row.route}</a>
          <small>{row.passage.voyage.yacht}</small>
        </div>
        "passage.crew" => "{row.passage.crew}"
        "passage.voyage.arrived" => "{locale.date(row.passage.voyage.arrived)}"
        "passage.voyage.miles" => "{row.passage.voyage.miles.with_commas()}"
        else => "{no_such_column(field)}"
      }
    }
  </DataTable>
}

view LogPassageScreen() at "/log-passage" in Shell {
  live others = await Server.crew.others()
  live revision = await Server.passage_views.revision()
  var draft = Draft<Voyage>.blank()
  var shipmates = List<combobox.Option>()
  var typed = ""
  live matches = @others
    .filter(sailor => text_search.contains(sailor.name, @typed))
    .map(sailor => combobox.Option { value: sailor.id, label: sailor.name })

  <title>"Log a passage"</title>
  <hgroup>
    <h1>"Log a passage"</h1>
    <p>
      "Log one that you sailed, after it has arrived. Each shipmate will be asked to confirm it."
    </p>
  </hgroup>
  <form
    class="card voyage-form"
    edits={edit @draft}
    key={1}
    on.submit={
      id = await Server.passages.log(as_shown(@revision), form)
      router.push("/passages/{id}")
    }
  >
    <VoyageFields voyage={edit @draft}/>
    <div class="stack tight">
      <label for="shipmates">"Shipmates"</label>
      <combobox.MultiSelect
        id="shipmates"
        name="shipmates"
        placeholder="Type a name"
        no_options="There's nobody of that name."
        chosen={@shipmates}
        options={@matches}
        on.search={@typed = value}
        on.change={@shipmates = value}
      />
    </div>
    // Without this, a reload only quotes the typing once the picker has been used.
    <drafts.Autosave name="passage"/>
    <footer>
      <button
        type="button"
        on.click={
          form.reset()
          router.push("/passages")
        }
      >
        "Cancel"
      </button>
      <button class="primary">"Log passage"</button>
    </footer>
  </form>
}
