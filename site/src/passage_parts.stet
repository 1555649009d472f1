// What the screens about passages share.
import calls
import ../../src/passages
import ../../src/rows { Voyage }
import ./parts { as_shown }

// The answers to "Were you aboard?"
pub view ConfirmButtons(id: Text, voyage: Voyage, crew_revision: Int) {
  live decision = calls.deciding_on(voyage)

  <div class="row">
    <button
      class="primary"
      aria-label="I was aboard {voyage.yacht}"
      on.click={await Server.passages.confirm(id, @decision.seen, as_shown(crew_revision))}
    >
      "I was aboard"
    </button>
    <button
      aria-label="I wasn't aboard {voyage.yacht}"
      on.click={await Server.passages.leave(id, as_shown(crew_revision), had_confirmed: false)}
    >
      "I wasn't"
    </button>
  </div>
}
