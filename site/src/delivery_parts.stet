// What the screens about deliveries share.
import locale
import ../../share/level { Level }
import ../../share/places { suits_skipper }
import ../../src/delivery_views { DeliveryCard }
import ../../src/readiness { Standing }
import ../../src/rows { Voyage }
import ./parts { SailorLink }

pub fn dates(voyage: Voyage) -> Text {
  "{locale.date(voyage.departed)} to {locale.date(voyage.arrived)}"
}

// `at` counts from 0.
pub fn place_name(at: Int) -> Text { if at == 0 { "Skipper" } else { "Place {at + 1}" } }

pub fn need_of(needs: Level?) -> Str { needs?.title else "No level needed" }

// What the place at `at` may be made to need.
pub fn needs_for(at: Int) -> List<Level?> {
  var all: List<Level?> = [none]
  for level in Level.all { all.push(level) }
  all.filter(needs => at > 0 or suits_skipper(needs))
}

table tone(standing: Standing) -> Literal {
  :at_risk    => "danger"
  :needs_crew => "warning"
  :ready      => "success"
  :logged     => "primary"
  :canceled   => ""
}

pub view StandingWord(standing: Standing) {
  <span class="status {tone(standing)}">{standing.label}</span>
}

// Who puts a delivery at risk, and why.
pub view Risks(delivery: DeliveryCard) {
  <ul class="risks">
    for it in delivery.places key it.place.id {
      (some(sailor), some(risk)) = (it.sailor, it.risk) else continue
      shortfall = "is no longer qualified as {it.place.needs?.noun else "crew"}"
      <li>
        <SailorLink sailor={sailor}/>
        match risk {
          :has_left => " has left the firm."
          :unqualified => " {shortfall}."
          :both => " has left the firm, and {shortfall}."
        }
      </li>
    }
  </ul>
}
