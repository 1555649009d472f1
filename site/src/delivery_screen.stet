// One delivery, with its places.
import locale
import ../../src/delivery_views { DeliveryCard, PlaceCard }
import ./delivery_parts { need_of, place_name, Risks, StandingWord }
import ./layout { Shell }
import ./parts { SailorLink, Stripes }
import ./passage_parts { route }

view DeliveryScreen(id: Text) at "/deliveries/{id}" in Shell {
  live delivery = await Server.delivery_views.one(id)
  live voyage = @delivery.voyage

  <title>"{@voyage.yacht}, {route(@voyage)}"</title>
  <header class="delivery">
    <hgroup>
      <h1>{@voyage.yacht}</h1>
      <p class="row facts">
        <StandingWord standing={@delivery.standing}/>
        <span>{route(@voyage)}</span>
      </p>
    </hgroup>
    if @delivery.passage_id is some(passage_id) {
      <a class="button" href="/passages/{passage_id}">"See the passage"</a>
    }
  </header>
  if @delivery.standing is :at_risk {
    <div class="alert danger"><Risks delivery={@delivery}/></div>
  }
  <dl class="stats">
    <div><dt>"Planned departure"</dt><dd>{locale.date(@voyage.departed)}</dd></div>
    <div><dt>"Planned arrival"</dt><dd>{locale.date(@voyage.arrived)}</dd></div>
    <div><dt>"Nautical miles"</dt><dd>{@voyage.miles.with_commas()}</dd></div>
  </dl>
  <section>
    <header><h2>"Places"</h2></header>
    <ul class="list places">
      for at, card in @delivery.places key card.place.id {
        <PlaceRow at={at} card={card}/>
      }
    </ul>
  </section>
}

view PlaceRow(at: Int, card: PlaceCard) {
  <li>
    <Stripes level={card.place.needs}/>
    <div>
      if card.sailor is some(sailor) { <SailorLink sailor={sailor}/> } else { <span>"Empty"</span> }
      <small>"{place_name(at)} · {need_of(card.place.needs)}"</small>
    </div>
    match card.place.holder {
      :nobody => {}
      :offered(_) => <span class="status warning">"Offered"</span>
      :accepted(_) => <span class="status {if card.risk is none { "success" } else { "danger" }}">
        "Accepted"
      </span>
    }
  </li>
}
