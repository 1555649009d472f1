// Small views that several screens draw.
import calls { Seen }
import locale
import text_search
import widgets/combobox
import ../../share/level { Level, rank_of }
import ../../src/crew
import ../../src/readiness { Endangered }
import ../../src/roll { Sailor, Shift }

pub fn title_of(held: Level?) -> Str { held?.title else "Unrated" }

// The date in Cape Town, so that everyone sees the same one.
pub fn day_of(at: Moment) -> Text { locale.moment_date(at, zone: "Africa/Johannesburg") }

// Passes a revision for the server alone to check. src/revisions.stet says when to use this, and
// when to use `calls.deciding_on`.
pub fn as_shown(revision: Int) -> Seen<Int> {
  // allow(unchecked-edit): nobody reads a revision, and the server does the check
  Seen.of(revision)
}

// An epaulette, with a stripe for each level.
pub view Stripes(level: Level?, ...span) {
  <span class="stripes" class.unrated={level is none} aria-hidden="true" ...>
    for _stripe in 0..rank_of(level) { <i></i> }
  </span>
}

pub view LevelTag(level: Level?) {
  <span class="level-tag"><Stripes level={level}/>{title_of(level)}</span>
}

pub view SailorLink(sailor: Sailor) { <a href="/crew/{sailor.id}">{sailor.name}</a> }

pub view ShiftList(shifts: [Shift]) {
  <ul class="shifts">
    for shift in shifts {
      rises = rank_of(shift.to) > rank_of(shift.from)
      <li class.rises={rises}>
        <strong>{shift.name}</strong>
        ": {title_of(shift.from)} → {title_of(shift.to)}"
      </li>
    }
  </ul>
}

// What would come of a decision that someone is about to make.
pub view Consequences(shifts: [Shift]) {
  <div class="consequences" role="status">
    if shifts.is_empty() {
      <p>"Nobody's level will change."</p>
    } else {
      <p>"{shifts.size.with_noun("level", "levels")} will change:"</p>
      <ShiftList shifts={shifts}/>
    }
  </div>
}

// This is apart from the levels, so that a long list of those doesn't hide it.
pub view EndangeredPlaces(places: [Endangered]) {
  if places.is_empty() { return }
  <div class="consequences endangered" role="status">
    <p>"{places.size.with_noun("place", "places")} will be put at risk:"</p>
    <ul class="risks">
      for it in places {
        <li>
          <strong>{it.name}</strong>
          ": {it.needs.noun} on {it.yacht}, departing {locale.date(it.departs)}"
        </li>
      }
    </ul>
  </div>
}

// One of a group of radio buttons for choosing a level.
pub view LevelOption(level: Level?, label: Str, ...input) {
  <label class="level-option"><input type="radio" .../><Stripes level={level}/>{label}</label>
}

// A search among the other active people in the firm.
pub view SailorPicker(label: Str, leaving_out: List<Text> = [], on.pick: Sailor) {
  live others = Server.crew.others()
  var typed = ""
  live matches = (@others else []).filter(
    sailor => not leaving_out.has(sailor.id) and text_search.contains(sailor.name, @typed)
  )

  <combobox.Combobox
    class="picker"
    aria-label={label}
    placeholder="{label}…"
    mode={:auto_highlight}
    no_options="There's nobody of that name."
    text={@typed}
    options={@matches}
    on.input={@typed = value}
    on.pick={
      @typed = ""
      on.pick(value)
    }
  >
    view row(sailor) { {sailor.name} }
  </combobox.Combobox>
}
