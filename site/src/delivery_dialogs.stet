// Where a manager changes a delivery and offers its places, and where its skipper logs it.
import calls
import editing { Draft }
import widgets/dialog
import ../../share/level { Level }
import ../../src/arrivals
import ../../src/crewing
import ../../src/deliveries
import ../../src/delivery_views { DeliveryCard }
import ../../src/rows { Place, Voyage }
import ../../src/sea_time { Sailed }
import ./delivery_parts { dates, need_of, needs_for, place_in_words, place_name }
import ./parts { as_shown, LevelOption, LevelTag }
import ./passage_parts { distance, route, VoyageFields }

pub view ChangeDialog(delivery: DeliveryCard, on.close) {
  var draft = Draft.of(delivery.voyage)

  <dialog.AlertDialog aria-label="Change this delivery" on.close={on.close()}>
    <hgroup>
      <h2>"Change this delivery"</h2>
      <p>
        "If it leaves on another day, from another port or for another destination, the crew have to accept again."
      </p>
    </hgroup>
    <form
      edits={edit @draft}
      key={delivery.id}
      on.submit={
        await Server.deliveries.change(delivery.id, as_shown(delivery.revision), form)
        await on.close()
      }
    >
      <VoyageFields voyage={edit @draft} is_planned={true}/>
      <footer>
        <button type="button" on.click={on.close()}>"Cancel"</button>
        <button class="primary">"Save"</button>
      </footer>
    </form>
  </dialog.AlertDialog>
}

pub view LogDialog(delivery: DeliveryCard, on.close) {
  var draft = Draft.of(delivery.voyage)

  // The details that couldn't be logged, while the skipper is asked about the passages in their
  // way.
  var refused: Voyage? = none
  live clashing = Server.arrivals.clashing(@refused else delivery.voyage)
  live choices = if @refused is none { [] } else { @clashing else [] }

  <dialog.AlertDialog aria-label="Log this delivery" on.close={on.close()}>
    <hgroup>
      <h2>"Log this delivery"</h2>
      <p>
        if @choices.is_empty() {
          "Correct whatever didn't go as planned. The crew will be asked to confirm the passage."
        } else {
          "You were already at sea on those dates. If that was this delivery, choose its passage, which will stay as it is. If not, go back and correct the dates."
        }
      </p>
    </hgroup>
    <form
      edits={edit @draft}
      key={delivery.id}
      hidden={not @choices.is_empty()}
      on.submit={
        await Server.arrivals.log(delivery.id, as_shown(delivery.revision), form) catch e {
          // A yacht that came in early is refused for its planned arrival, before any clash is
          // seen.
          if e.code != "clash" and e.field != "arrived" { fail e }
          voyage = @draft.value() else fail e
          if (await Server.arrivals.clashing(voyage)).is_empty() { fail e }
          @refused = voyage
          return
        }
        await on.close()
      }
    >
      <VoyageFields voyage={edit @draft}/>
      <footer>
        <button type="button" on.click={on.close()}>"Cancel"</button>
        <button class="primary">"Log passage"</button>
      </footer>
    </form>
    if not @choices.is_empty() {
      <div class="stack">
        <ul class="list clashes">
          for passage in @choices {
            <PassageChoice delivery={delivery} passage={passage} on.chosen={on.close()}/>
          }
        </ul>
        <div class="row">
          <button class="end" on.click={on.close()}>"Cancel"</button>
          <button autofocus on.click={@refused = none}>"None of these"</button>
        </div>
      </div>
    }
  </dialog.AlertDialog>
}

view PassageChoice(delivery: DeliveryCard, passage: Sailed, on.chosen) {
  live decision = calls.deciding_on(passage)
  live voyage = passage.voyage

  <li>
    <div>
      <span>"{@voyage.yacht}, {route(@voyage)}"</span>
      <small>"{dates(@voyage)} · {distance(@voyage.miles)}"</small>
    </div>
    <button
      class="small"
      aria-label="Choose {@voyage.yacht}, {dates(@voyage)}"
      on.click={
        await Server.arrivals.link(delivery.id, as_shown(delivery.revision), @decision.seen)
        await on.chosen()
      }
    >
      "Choose"
    </button>
  </li>
}

pub view OfferDialog(id: Text, at: Int, place: Place, on.close) {
  live loaded = Server.crewing.eligible(id, place.id)
  live decision = calls.deciding_on(place)

  <dialog.Dialog aria-label="Offer this place" on.close={on.close()}>
    <hgroup>
      <h2>"Offer this place"</h2>
      <p>{place_in_words(at, place.needs)}</p>
    </hgroup>
    <div class="stack">
      if @loaded is some(eligible) {
        if place.holder is not :nobody {
          <p class="empty">"This place is no longer empty."</p>
        } else if eligible.is_empty() {
          <p class="empty">"Nobody is eligible for it."</p>
        }
        <ul class="list eligible">
          for sailor in eligible {
            <li>
              <div><span>{sailor.name}</span><small><LevelTag level={sailor.level}/></small></div>
              <button
                class="small"
                aria-label="Offer it to {sailor.name}"
                on.click={
                  await Server.crewing.offer(id, @decision.seen, sailor.id)
                  await on.close()
                }
              >
                "Offer"
              </button>
            </li>
          }
        </ul>
      } else {
        <span class="spinner"></span>
      }
      <div class="row"><button class="end" on.click={on.close()}>"Close"</button></div>
    </div>
  </dialog.Dialog>
}

pub view AddPlaceDialog(delivery: DeliveryCard, on.close) {
  <dialog.AlertDialog aria-label="Add a place" on.close={on.close()}>
    <h2>"Add a place"</h2>
    <form
      on.submit={
        // allow(unchecked-edit): it only adds a place, and replaces nothing
        await Server.deliveries.add_place(delivery.id, form)
        await on.close()
      }
    >
      <NeedChoice at={delivery.places.size} current={none}/>
      <footer>
        <button type="button" on.click={on.close()}>"Cancel"</button>
        <button class="primary">"Add place"</button>
      </footer>
    </form>
  </dialog.AlertDialog>
}

pub view LevelDialog(id: Text, at: Int, place: Place, on.close) {
  live decision = calls.deciding_on(place)

  <dialog.AlertDialog aria-label="Change this place's level" on.close={on.close()}>
    <hgroup><h2>"Change this place's level"</h2><p>{place_name(at)}</p></hgroup>
    <form
      on.submit={
        await Server.deliveries.set_level(id, @decision.seen, form)
        await on.close()
      }
    >
      <NeedChoice at={at} current={place.needs}/>
      <footer>
        <button type="button" on.click={on.close()}>"Cancel"</button>
        <button class="primary">"Save"</button>
      </footer>
    </form>
  </dialog.AlertDialog>
}

view NeedChoice(at: Int, current: Level?) {
  <fieldset class="level-options">
    <legend>"The level that it needs"</legend>
    for i, needs in needs_for(at) key i {
      <LevelOption
        level={needs}
        label={need_of(needs)}
        name="needs"
        value={needs?.name else ""}
        checked={needs == current}
      />
    }
  </fieldset>
}
