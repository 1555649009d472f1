// What the screens about passages share.
import calls
import editing { Draft }
import locale
import ../../src/passages
import ../../src/rows { Voyage }
import ./layout { Field }
import ./parts { as_shown }

pub fn route(voyage: Voyage) -> Text { "{voyage.origin} to {voyage.destination}" }

pub fn distance(miles: Int) -> Text { "{miles.with_commas()} nm" }

// The yacht, the day that she arrived and the distance.
pub fn particulars(voyage: Voyage) -> Text {
  "{voyage.yacht} · {locale.date(voyage.arrived)} · {distance(voyage.miles)}"
}

pub view VoyageFields(edit voyage: Draft<Voyage>, is_planned: Bool = false) {
  <div class="pairs">
    <Field label="Yacht" value={edit @voyage.yacht} required autocomplete="off"/>
    <Field label="Nautical miles" inputmode="numeric" value={edit @voyage.miles} required/>
    <Field label="From" value={edit @voyage.origin} required/>
    <Field label="To" value={edit @voyage.destination} required/>
    <Field
      label={if is_planned { "Departs" } else { "Departed" }}
      type="date"
      value={edit @voyage.departed}
      required
    />
    <Field
      label={if is_planned { "Arrives" } else { "Arrived" }}
      type="date"
      value={edit @voyage.arrived}
      required
    />
  </div>
}

// The answers to "Were you aboard?"
pub view ConfirmButtons(id: Text, voyage: Voyage, crew_revision: Int) {
  live decision = calls.deciding_on(voyage)

  <div class="row">
    <button
      class="primary"
      aria-label="I was aboard {voyage.yacht}"
      on.click={await Server.passages.confirm(id, @decision.seen, as_shown(crew_revision))}
    >
      "I was aboard"
    </button>
    <button
      aria-label="I wasn't aboard {voyage.yacht}"
      on.click={await Server.passages.leave(id, as_shown(crew_revision), had_confirmed: false)}
    >
      "I wasn't"
    </button>
  </div>
}
