// Where a manager changes a delivery and offers its places.
import calls
import widgets/dialog
import ../../share/level { Level }
import ../../src/crewing
import ../../src/deliveries
import ../../src/delivery_views { DeliveryCard }
import ../../src/rows { Place }
import ./delivery_parts { need_of, needs_for, place_in_words, place_name }
import ./parts { as_shown, LevelOption, LevelTag }
import ./voyage_parts { VoyageForm }

pub view ChangeDialog(delivery: DeliveryCard, on.close) {
  <dialog.AlertDialog aria-label="Change this delivery" on.close={on.close()}>
    <hgroup>
      <h2>"Change this delivery"</h2>
      <p>
        "If it leaves on another day, from another port or for another destination, the crew have to accept again."
      </p>
    </hgroup>
    <VoyageForm
      id={delivery.id}
      voyage={delivery.voyage}
      is_planned={true}
      on.save={
        await Server.deliveries.change(delivery.id, as_shown(delivery.revision), value)
        await on.close()
      }
      on.cancel={on.close()}
    />
  </dialog.AlertDialog>
}

pub view OfferDialog(id: Text, at: Int, place: Place, on.close) {
  live loaded = Server.crewing.eligible(id, place.id)
  live decision = calls.deciding_on(place)

  <dialog.Dialog aria-label="Offer this place" on.close={on.close()}>
    <hgroup>
      <h2>"Offer this place"</h2>
      <p>{place_in_words(at, place.needs)}</p>
    </hgroup>
    <div class="stack">
      if @loaded is some(eligible) {
        if place.holder is not :nobody {
          <p class="empty">"This place is no longer empty."</p>
        } else if eligible.is_empty() {
          <p class="empty">"Nobody is eligible for it."</p>
        }
        <ul class="list eligible">
          for sailor in eligible {
            <li>
              <div><span>{sailor.name}</span><small><LevelTag level={sailor.level}/></small></div>
              <button
                class="small"
                aria-label="Offer it to {sailor.name}"
                on.click={
                  await Server.crewing.offer(id, @decision.seen, sailor.id)
                  await on.close()
                }
              >
                "Offer"
              </button>
            </li>
          }
        </ul>
      } else {
        <span class="spinner"></span>
      }
      <div class="row"><button class="end" on.click={on.close()}>"Close"</button></div>
    </div>
  </dialog.Dialog>
}

pub view AddPlaceDialog(delivery: DeliveryCard, on.close) {
  <dialog.AlertDialog aria-label="Add a place" on.close={on.close()}>
    <h2>"Add a place"</h2>
    <form
      on.submit={
        // allow(unchecked-edit): it only adds a place, and replaces nothing
        await Server.deliveries.add_place(delivery.id, form)
        await on.close()
      }
    >
      <NeedChoice at={delivery.places.size} current={none}/>
      <footer>
        <button type="button" on.click={on.close()}>"Cancel"</button>
        <button class="primary">"Add place"</button>
      </footer>
    </form>
  </dialog.AlertDialog>
}

pub view LevelDialog(id: Text, at: Int, place: Place, on.close) {
  live decision = calls.deciding_on(place)

  <dialog.AlertDialog aria-label="Change this place's level" on.close={on.close()}>
    <hgroup><h2>"Change this place's level"</h2><p>{place_name(at)}</p></hgroup>
    <form
      on.submit={
        await Server.deliveries.set_level(id, @decision.seen, form)
        await on.close()
      }
    >
      <NeedChoice at={at} current={place.needs}/>
      <footer>
        <button type="button" on.click={on.close()}>"Cancel"</button>
        <button class="primary">"Save"</button>
      </footer>
    </form>
  </dialog.AlertDialog>
}

view NeedChoice(at: Int, current: Level?) {
  <fieldset class="level-options">
    <legend>"The level that it needs"</legend>
    for i, needs in needs_for(at) key i {
      <LevelOption
        level={needs}
        label={need_of(needs)}
        name="needs"
        value={needs?.name else ""}
        checked={needs == current}
      />
    }
  </fieldset>
}
