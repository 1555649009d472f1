// Where a manager makes, changes or ends an appointment, and sees first whose levels that would
// move.
import calls
import widgets/dialog
import widgets/toasts
import ../../src/appointments { Decision }
import ../../src/roll { Sailor }
import ./layout { Field }
import ./parts { Consequences, EndangeredPlaces, LevelOption }

pub view AppointmentDialog(sailor: Sailor, on.close) {
  live loaded = Server.appointments.decision(sailor.id)

  <dialog.AlertDialog aria-label="Appoint {sailor.name}" on.close={on.close()}>
    <h2>"Appoint {sailor.name}"</h2>
    if @loaded is some(decision) {
      <AppointmentForm decision={decision} on.close={on.close()}/>
    } else {
      <span class="spinner"></span>
    }
  </dialog.AlertDialog>
}

view AppointmentForm(decision: Decision, on.close) {
  live deciding = calls.deciding_on(decision)
  var chosen = decision.current

  <form
    on.submit={
      await Server.appointments.set(@deciding.seen, form)
      toasts.show(
        if @chosen is none {
          "The appointment has ended."
        } else {
          "The appointment has been saved."
        },
        kind: :success,
      )
      await on.close()
    }
  >
    <fieldset class="level-options">
      <legend>"Level"</legend>
      for i, choice in decision.choices key i {
        <LevelOption
          level={choice.level}
          label={choice.level?.title else "No appointment"}
          name="level"
          value={choice.level?.name else ""}
          checked={@chosen == choice.level}
          on.change={@chosen = choice.level}
        />
      }
    </fieldset>
    <div hidden={@chosen is none}>
      <Field label="Reason (optional)" name="reason" value={decision.reason} autocomplete="off"/>
    </div>
    if decision.choices.first_where(choice => choice.level == @chosen) is some(choice) {
      <Consequences shifts={choice.shifts}/>
      <EndangeredPlaces places={choice.endangered}/>
    }
    <footer>
      <button type="button" on.click={on.close()}>"Cancel"</button>
      <button class="primary" disabled={@chosen is none and decision.current is none}>
        if @chosen is none and decision.current is not none {
          "End appointment"
        } else {
          "Save appointment"
        }
      </button>
    </footer>
  </form>
}
