// Where a skipper logs a delivery. It begins with a form for a new passage. If they were already at
// sea on its dates, they're asked instead whether one of those passages was the delivery.
import calls { Edit }
import form_state
import widgets/dialog
import ../../src/arrivals
import ../../src/delivery_views { DeliveryCard }
import ../../src/rows { Voyage }
import ../../src/sea_time { Sailed }
import ./parts { as_shown }
import ./voyage_parts { dates, distance, route, VoyageForm }

pub view LogDialog(delivery: DeliveryCard, on.close) {
  // The details that couldn't be logged, while the skipper is asked about the passages in the way.
  var refused: Voyage? = none
  live clashing = Server.arrivals.clashing(@refused else delivery.voyage)
  live choices = if @refused is none { [] } else { @clashing else [] }
  live is_choosing = not @choices.is_empty()

  <dialog.AlertDialog aria-label="Log this delivery" on.close={on.close()}>
    <hgroup><h2>"Log this delivery"</h2><p>{instructions(@is_choosing)}</p></hgroup>
    // It's hidden and not removed, so that "None of these" brings back what was typed.
    <VoyageForm
      id={delivery.id}
      voyage={delivery.voyage}
      save_label="Log passage"
      is_hidden={@is_choosing}
      on.save={match await log_as_new_passage(delivery, value) {
        :logged => await on.close()
        :already_at_sea(voyage) => @refused = voyage
      }}
      on.cancel={on.close()}
    />
    if @is_choosing {
      <PassageChoices
        delivery={delivery}
        passages={@choices}
        on.back={@refused = none}
        on.close={on.close()}
      />
    }
  </dialog.AlertDialog>
}

table instructions(is_choosing: Bool) -> Str {
  false => "Correct whatever didn't go as planned. The crew will be asked to confirm the passage."
  true  => "You were already at sea on those dates. If that was this delivery, choose its passage, which will stay as it is. If not, go back and correct the dates."
}

// ## As a new passage

type Outcome = logged | already_at_sea(Voyage)

// A refusal that leaves no passage to choose is passed on, for the form to show.
fn log_as_new_passage(delivery: DeliveryCard, change: Edit<Voyage>) -> Outcome {
  await Server.arrivals.log(delivery.id, as_shown(delivery.revision), change) catch refusal {
    // A yacht that came in early is refused for its planned arrival, before any clash is seen.
    if refusal.code != "clash" and refusal.field != "arrived" { fail refusal }
    voyage = form_state.typed(change)
    if (await Server.arrivals.clashing(voyage)).is_empty() { fail refusal }
    return :already_at_sea(voyage)
  }

  :logged
}

// ## As a passage that's there already

view PassageChoices(delivery: DeliveryCard, passages: List<Sailed>, on.back, on.close) {
  <div class="stack">
    <ul class="list clashes">
      for passage in passages {
        <PassageChoice delivery={delivery} passage={passage} on.chosen={on.close()}/>
      }
    </ul>
    <div class="row">
      <button class="end" on.click={on.close()}>"Cancel"</button>
      <button autofocus on.click={on.back()}>"None of these"</button>
    </div>
  </div>
}

view PassageChoice(delivery: DeliveryCard, passage: Sailed, on.chosen) {
  live decision = calls.deciding_on(passage)
  live voyage = passage.voyage

  <li>
    <div>
      <span>"{@voyage.yacht}, {route(@voyage)}"</span>
      <small>"{dates(@voyage)} · {distance(@voyage.miles)}"</small>
    </div>
    <button
      class="small"
      aria-label="Choose {@voyage.yacht}, {dates(@voyage)}"
      on.click={
        await Server.arrivals.link(delivery.id, as_shown(delivery.revision), @decision.seen)
        await on.chosen()
      }
    >
      "Choose"
    </button>
  </li>
}
