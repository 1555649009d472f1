// The firm's deliveries, and the form for planning one.
import drafts
import editing { Draft }
import fields
import icons { Icon }
import router
import extra/data_table { DataTable }
import ../../share/places { max_places }
import ../../src/account
import ../../src/deliveries { Plan }
import ../../src/delivery_views { DeliveryRow }
import ./delivery_parts { need_of, needs_for, place_name, StandingWord }
import ./layout { Shell }
import ./tables { no_such_column }
import ./voyage_parts { dates, route, VoyageFields }

data Row { delivery: DeliveryRow, route: Text, dates: Text }

Row is fields.Fields

view DeliveriesScreen() at "/deliveries" in Shell {
  live me = await Server.account.me()
  live all = await Server.delivery_views.list()
  live rows = @all.map(it => Row { delivery: it, route: route(it.voyage), dates: dates(it.voyage) })
  live columns = [
    data_table.column("delivery.voyage.yacht", "Delivery", also_shows: ["route"]),
    data_table.column("delivery.voyage.departed", "Dates", also_shows: [
      "dates", "delivery.voyage.arrived",
    ]),
    data_table.column("delivery.crew", "Accepted crew", sortable: false, cell_class: "wrap"),
    data_table.column("delivery.standing", "Status"),
  ]
  live table = data_table.table(@rows, row => row.delivery.id, @columns)

  <title>"Deliveries"</title>
  <header>
    <hgroup>
      <h1>"Deliveries"</h1>
      <p>"A delivery is ready once every place is accepted by someone qualified for it."</p>
    </hgroup>
    if @me.is_manager {
      <a class="button primary" href="/plan-delivery"><Icon name={icons.plus}/>"Plan a delivery"</a>
    }
  </header>
  <DataTable table={@table} label="Deliveries" empty="No delivery has been planned yet.">
    view cell(row, field) {
      match field {
        "delivery.voyage.yacht" => <div class="two-lines">
          <a class="row-link" href="/deliveries/{row.delivery.id}">{row.delivery.voyage.yacht}</a>
          <small>{row.route}</small>
        </div>
        "delivery.voyage.departed" => "{row.dates}"
        "delivery.crew" => "{row.delivery.crew}"
        "delivery.standing" => <StandingWord standing={row.delivery.standing}/>
        else => "{no_such_column(field)}"
      }
    }
  </DataTable>
}

view PlanScreen() at "/plan-delivery" in Shell {
  live me = await Server.account.me()

  <title>"Plan a delivery"</title>
  <hgroup>
    <h1>"Plan a delivery"</h1>
    <p>
      if @me.is_manager {
        "Once it's planned, you can offer each place to someone who is eligible."
      } else {
        "Only a manager plans deliveries."
      }
    </p>
  </hgroup>
  if @me.is_manager { <PlanForm/> }
}

view PlanForm() {
  var draft = Draft<Plan>.blank().preset((edit new) => new.places.set([:coastal_skipper]))

  <form
    class="card voyage-form"
    edits={edit @draft}
    key={1}
    on.submit={
      id = await Server.deliveries.plan(form)
      router.push("/deliveries/{id}")
    }
  >
    <VoyageFields voyage={edit @draft.voyage} is_planned={true}/>
    <fieldset class="stack">
      <legend>"Places, and the level that each needs"</legend>
      <div class="pairs">
        for at, _ in @draft.places key at {
          <label>
            {place_name(at)}
            <select value={edit @draft.places[at]}>
              for i, needs in needs_for(at) key i {
                <option value={needs?.name else ""}>{need_of(needs)}</option>
              }
            </select>
          </label>
        }
      </div>
      <div class="row">
        <button
          type="button"
          disabled={@draft.places.size >= max_places}
          on.click={_ = @draft.places.add()}
        >
          "Add a place"
        </button>
        <button
          type="button"
          class="ghost"
          disabled={@draft.places.size <= 1}
          on.click={_ = @draft.places.pop()}
        >
          "Remove the last"
        </button>
      </div>
    </fieldset>
    // Without this, a reload would lose the places that were added.
    <drafts.Autosave name="delivery"/>
    <footer>
      <button
        type="button"
        on.click={
          form.reset()
          router.push("/deliveries")
        }
      >
        "Cancel"
      </button>
      <button class="primary">"Plan delivery"</button>
    </footer>
  </form>
}
