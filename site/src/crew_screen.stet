// Everyone in the firm.
import extra/data_table { DataTable }
import ../../src/crew
import ./layout { Shell }

view CrewScreen() at "/" in Shell {
  live sailors = await Server.crew.list()
  live columns = [data_table.column("name", "Sailor")]
  live table = data_table.table(@sailors, sailor => sailor.id, @columns, default_sort: "name")

  <title>"Crew"</title>
  <h1>"Crew"</h1>
  <DataTable table={@table} label="Crew"/>
}
