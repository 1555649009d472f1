// One delivery, with its places.
import calls
import locale
import widgets/dialog
import ../../share/places { max_places }
import ../../src/crewing
import ../../src/deliveries
import ../../src/delivery_views { DeliveryCard, PlaceCard }
import ./delivery_dialogs { AddPlaceDialog, ChangeDialog, LevelDialog, OfferDialog }
import ./delivery_parts { offered_at, OfferPrompt, place_in_words, Risks, StandingWord }
import ./layout { Shell }
import ./log_dialog { LogDialog }
import ./parts { SailorLink }
import ./voyage_parts { route }

// Which dialog is open. Those about a place have its id.
type Errand = change | log | add_place | offer(Text) | set_level(Text)

view DeliveryScreen(id: Text) at "/deliveries/{id}" in Shell {
  live delivery = await Server.delivery_views.one(id)
  live voyage = @delivery.voyage
  var errand: Errand? = none

  <title>"{@voyage.yacht}, {route(@voyage)}"</title>
  <header class="delivery">
    <hgroup>
      <h1>{@voyage.yacht}</h1>
      <p class="row facts">
        <StandingWord standing={@delivery.standing}/>
        <span>{route(@voyage)}</span>
      </p>
    </hgroup>
    <DeliveryButtons delivery={@delivery} on.begin={@errand = value}/>
  </header>
  if @delivery.standing is :at_risk {
    <div class="alert danger"><Risks delivery={@delivery}/></div>
  }
  if offered_at(@delivery) is some(at) { <OfferPrompt delivery={@delivery} at={at}/> }
  <dl class="stats">
    <div><dt>"Planned departure"</dt><dd>{locale.date(@voyage.departed)}</dd></div>
    <div><dt>"Planned arrival"</dt><dd>{locale.date(@voyage.arrived)}</dd></div>
    <div><dt>"Nautical miles"</dt><dd>{@voyage.miles.with_commas()}</dd></div>
  </dl>
  <section>
    <header>
      <h2>"Places"</h2>
      if @delivery.may_change and @delivery.places.size < max_places {
        <button on.click={@errand = :add_place}>"Add a place"</button>
      }
    </header>
    <ul class="list places">
      for at, card in @delivery.places key card.place.id {
        <PlaceRow delivery={@delivery} at={at} card={card} on.begin={@errand = value}/>
      }
    </ul>
  </section>
  if @errand is some(errand) {
    <ErrandDialog delivery={@delivery} errand={errand} on.close={@errand = none}/>
  }
}

view ErrandDialog(delivery: DeliveryCard, errand: Errand, on.close) {
  match errand {
    :change => <ChangeDialog delivery={delivery} on.close={on.close()}/>
    :log => <LogDialog delivery={delivery} on.close={on.close()}/>
    :add_place => <AddPlaceDialog delivery={delivery} on.close={on.close()}/>
    :offer(place_id) | :set_level(place_id) => {
      at = delivery.places.find_where(it => it.place.id == place_id) else return
      place = delivery.places[at].place
      if errand is :offer(_) {
        <OfferDialog id={delivery.id} at={at} place={place} key={place_id} on.close={on.close()}/>
      } else {
        <LevelDialog id={delivery.id} at={at} place={place} key={place_id} on.close={on.close()}/>
      }
    }
  }
}

view DeliveryButtons(delivery: DeliveryCard, on.begin: Errand) {
  live decision = calls.deciding_on(delivery.revision)

  fn cancel() {
    if await dialog.confirm(
      "Cancel this delivery?",
      detail: "Its crew will be free for others, and any unanswered offers will end.",
      accept: "Cancel it",
      decline: "Keep it",
      is_destructive: true,
    ) {
      await Server.deliveries.cancel(delivery.id, @decision.seen)
    }
  }

  fn restore() {
    if await dialog.confirm(
      "Restore this delivery?",
      detail: "It will be open again, and those who had accepted will have their places back.",
      accept: "Restore it",
      decline: "Leave it canceled",
    ) {
      await Server.deliveries.restore(delivery.id, @decision.seen)
    }
  }

  <div class="row">
    if delivery.passage_id is some(passage_id) {
      <a class="button" href="/passages/{passage_id}">"See the passage"</a>
    }
    if delivery.may_log {
      <button class="primary" on.click={on.begin(:log)}>"Log delivery"</button>
    }
    if delivery.may_change {
      <button on.click={on.begin(:change)}>"Change details"</button>
      <button on.click={await cancel()}>"Cancel delivery"</button>
    }
    if delivery.may_restore {
      <button on.click={await restore()}>"Restore delivery"</button>
    }
  </div>
}

view PlaceRow(delivery: DeliveryCard, at: Int, card: PlaceCard, on.begin: Errand) {
  live decision = calls.deciding_on(card.place)
  live name = if at == 0 { "the skipper's place" } else { "place {at + 1}" }

  fn empty(sailor_name: Str) {
    if await dialog.confirm("Take {sailor_name} off {@name}?", accept: "Empty the place") {
      await Server.crewing.empty(delivery.id, @decision.seen)
    }
  }

  fn give_up() {
    if await dialog.confirm(
      "Give up your place on {delivery.voyage.yacht}?",
      accept: "Give it up",
    ) {
      await Server.crewing.give_up(delivery.id, @decision.seen)
    }
  }

  <li>
    <div>
      if card.sailor is some(sailor) {
        <SailorLink sailor={sailor}/>
      } else {
        <span>"Nobody"</span>
      }
      <small>{place_in_words(at, card.place.needs)}</small>
    </div>
    match card.place.holder {
      :nobody => {}
      :offered(_) => <span class="status warning">"Offered"</span>
      :accepted(_) => <span class="status {if card.risk is none { "success" } else { "danger" }}">
        "Accepted"
      </span>
    }
    if card.may_give_up {
      <button class="small end" on.click={await give_up()}>"Give up place"</button>
    } else if delivery.may_change {
      <span class="row cell-buttons">
        if card.sailor is some(sailor) {
          <button class="small" aria-label="Empty {@name}" on.click={await empty(sailor.name)}>
            "Empty place"
          </button>
        } else {
          <button
            class="small"
            aria-label="Offer {@name}"
            on.click={on.begin(:offer(card.place.id))}
          >
            "Offer"
          </button>
          <button
            class="small ghost"
            aria-label="Change level of {@name}"
            on.click={on.begin(:set_level(card.place.id))}
          >
            "Change level"
          </button>
          if at > 0 {
            <button
              class="small ghost"
              aria-label="Remove {@name}"
              on.click={await Server.deliveries.remove_place(delivery.id, @decision.seen)}
            >
              "Remove"
            </button>
          }
        }
      </span>
    }
  </li>
}
