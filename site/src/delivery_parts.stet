// What the screens about deliveries share.
import calls
import ../../share/level { Level }
import ../../share/places { suits_skipper }
import ../../src/crewing { Terms }
import ../../src/delivery_views { DeliveryCard }
import ../../src/readiness { Standing }
import ./parts { SailorLink }
import ./voyage_parts { dates, distance, route }

// `at` counts from 0.
pub fn place_name(at: Int) -> Text {
  if at == 0 { "Skipper" } else { "Place {at + 1}" }
}

pub fn need_of(needs: Level?) -> Str { needs?.title else "No level" }

pub fn place_in_words(at: Int, needs: Level?) -> Text {
  "{place_name(at)} · needs {needs?.noun else "no level"}"
}

// What the place at `at` may be made to need.
pub fn needs_for(at: Int) -> List<Level?> {
  var all: List<Level?> = [none]
  for level in Level.all { all.push(level) }
  all.filter(needs => at > 0 or suits_skipper(needs))
}

table tone(standing: Standing) -> Literal {
  :at_risk    => "danger"
  :needs_crew => "warning"
  :ready      => "success"
  :logged     => "primary"
  :canceled   => ""
}

pub view StandingWord(standing: Standing) {
  <span class="status {tone(standing)}">{standing.label}</span>
}

// Who puts a delivery at risk, and why.
pub view Risks(delivery: DeliveryCard) {
  <ul class="risks">
    for it in delivery.places key it.place.id {
      (some(sailor), some(risk)) = (it.sailor, it.risk) else continue
      shortfall = "is no longer qualified as {it.place.needs?.noun else "crew"}"
      <li>
        <SailorLink sailor={sailor}/>
        match risk {
          :has_left => " has left the firm."
          :unqualified => " {shortfall}."
          :both => " has left the firm, and {shortfall}."
        }
      </li>
    }
  </ul>
}

// The position of the place that the user has been offered, if there is one.
pub fn offered_at(delivery: DeliveryCard) -> Int? {
  delivery.places.find_where(it => it.is_mine and it.place.holder is :offered(_))
}

// This shows all of the terms, since they're what the sailor agrees to.
pub view OfferPrompt(delivery: DeliveryCard, at: Int) {
  live voyage = delivery.voyage
  live place = delivery.places[at].place
  live accepting =
    calls.deciding_on(Terms { voyage: @voyage, revision: delivery.revision, place: @place })
  live declining = calls.deciding_on(@place)

  <div class="card prompt offer">
    <div>
      <h3>"Will you sail " <a href="/deliveries/{delivery.id}">{@voyage.yacht}</a> "?"</h3>
      <p class="muted">"{route(@voyage)} · {dates(@voyage)} · {distance(@voyage.miles)}"</p>
      <p class="muted">{place_in_words(at, @place.needs)}</p>
    </div>
    <div class="row">
      <button
        class="primary"
        aria-label="Accept the place on {@voyage.yacht}"
        on.click={await Server.crewing.accept(delivery.id, @accepting.seen)}
      >
        "Accept"
      </button>
      <button
        aria-label="Decline the place on {@voyage.yacht}"
        on.click={await Server.crewing.give_up(delivery.id, @declining.seen)}
      >
        "Decline"
      </button>
    </div>
  </div>
}
