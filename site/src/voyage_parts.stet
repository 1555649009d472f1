// A voyage in words and in a form. Passages and deliveries each have one.
import calls { Edit }
import editing { Draft }
import locale
import ../../src/rows { Voyage }
import ./layout { Field }

pub fn route(voyage: Voyage) -> Text { "{voyage.origin} to {voyage.destination}" }

pub fn dates(voyage: Voyage) -> Text {
  "{locale.date(voyage.departed)} to {locale.date(voyage.arrived)}"
}

pub fn distance(miles: Int) -> Text { "{miles.with_commas()} nm" }

// The yacht, the day that she arrived and the distance.
pub fn particulars(voyage: Voyage) -> Text {
  "{voyage.yacht} · {locale.date(voyage.arrived)} · {distance(voyage.miles)}"
}

pub view VoyageFields(edit voyage: Draft<Voyage>, is_planned: Bool = false) {
  <div class="pairs">
    <Field label="Yacht" value={edit @voyage.yacht} required autocomplete="off"/>
    <Field label="Nautical miles" inputmode="numeric" value={edit @voyage.miles} required/>
    <Field label="From" value={edit @voyage.origin} required/>
    <Field label="To" value={edit @voyage.destination} required/>
    <Field
      label={if is_planned { "Departs" } else { "Departed" }}
      type="date"
      value={edit @voyage.departed}
      required
    />
    <Field
      label={if is_planned { "Arrives" } else { "Arrived" }}
      type="date"
      value={edit @voyage.arrived}
      required
    />
  </div>
}

// A dialog's form for changing the voyage that's saved under `id`.
pub view VoyageForm(
  id: Text,
  voyage: Voyage,
  save_label: Str = "Save",
  is_planned: Bool = false,
  is_hidden: Bool = false,
  on.save: Edit<Voyage>,
  on.cancel,
) {
  var draft = Draft.of(voyage)

  <form edits={edit @draft} key={id} hidden={is_hidden} on.submit={await on.save(form)}>
    <VoyageFields voyage={edit @draft} is_planned={is_planned}/>
    <footer>
      <button type="button" on.click={on.cancel()}>"Cancel"</button>
      <button class="primary">{save_label}</button>
    </footer>
  </form>
}
