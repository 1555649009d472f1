// Where a sailor writes, rewords or withdraws a reference.
import calls
import editing { Draft }
import widgets/dialog
import widgets/toasts
import ../../share/level { Level }
import ../../src/reference_cards { ReferenceCard }
import ../../src/references { Options, Withdrawal, Words }
import ../../src/roll { Sailor }
import ../../src/rows { Voyage }
import ./parts { as_shown, Consequences, EndangeredPlaces, LevelOption }
import ./voyage_parts { route }

// Whom a new reference is for, and the passage that it comes from.
pub data Occasion { sailor: Sailor, passage_id: Text, voyage: Voyage }

pub view VouchButton(occasion: Occasion, on.vouch: Occasion, ...button) {
  <button aria-label="Vouch for {occasion.sailor.name}" on.click={on.vouch(occasion)} ...>
    "Vouch"
  </button>
}

// The screen draws this, and not the button, which someone else's change may take away while the
// writer is typing.
pub view VouchDialog(occasion: Occasion, on.close) {
  live loaded = Server.references.options(occasion.sailor.id)
  var draft = Draft<Words>.blank()

  <dialog.AlertDialog aria-label="Your reference" on.close={on.close()}>
    <hgroup>
      <h2>"Your reference for {occasion.sailor.name}"</h2>
      <p>"{route(occasion.voyage)}, aboard {occasion.voyage.yacht}"</p>
    </hgroup>
    <form
      edits={edit @draft}
      key={occasion.passage_id}
      on.submit={
        seen = as_shown(@loaded?.revision else return)
        _ = await Server.references.write(occasion.passage_id, occasion.sailor.id, seen, form)
        toasts.show("Your reference has been saved.", kind: :success)
        await on.close()
      }
    >
      if @loaded is some(options) {
        <LevelChoice options={options}/>
      } else {
        <span class="spinner"></span>
      }
      <WordsFields words={edit @draft}/>
      <footer>
        <button type="button" on.click={on.close()}>"Cancel"</button>
        <button class="primary" disabled={@loaded is none}>"Save reference"</button>
      </footer>
    </form>
  </dialog.AlertDialog>
}

view LevelChoice(options: Options) {
  var chosen: Level? = none

  <fieldset class="level-options" name="level">
    <legend>"What are they ready for?"</legend>
    for option in options.options key option.level {
      <LevelOption
        level={option.level}
        label={option.level.title}
        name="level"
        value={option.level.name}
        required
        disabled={not option.is_allowed}
        on.change={@chosen = option.level}
      />
    }
    if options.options.any(option => not option.is_allowed) {
      <small class="muted">"You can vouch only up to your own level."</small>
    }
  </fieldset>
  if options.options.first_where(option => option.level == @chosen) is some(option) {
    <Consequences shifts={option.shifts}/>
    if options.earlier is some(earlier) and earlier.rank > option.level.rank {
      <p class="alert warning">
        "Your earlier reference for {earlier.noun} will still count, unless you withdraw it."
      </p>
    }
  }
}

view WordsFields(edit words: Draft<Words>) {
  <div>
    <label>
      "What you saw"
      <textarea
        rows="3"
        placeholder="Everyone in the firm can read this."
        value={edit @words.remarks}
        required
      ></textarea>
    </label>
  </div>
  <div>
    <label>
      "Private advice (optional)"
      <textarea
        rows="2"
        placeholder="Only the two of you can read this."
        value={edit @words.advice}
      ></textarea>
    </label>
  </div>
}

pub view RewordDialog(card: ReferenceCard, on.close) {
  var draft = Draft.of(Words { remarks: card.remarks, advice: card.advice })

  <dialog.AlertDialog aria-label="Reword your reference" on.close={on.close()}>
    <hgroup>
      <h2>"Reword your reference"</h2>
      <p>"To change its level, withdraw it and write another."</p>
    </hgroup>
    <form
      edits={edit @draft}
      key={card.id}
      on.submit={
        await Server.references.reword(card.id, as_shown(card.rewordings), form)
        await on.close()
      }
    >
      <WordsFields words={edit @draft}/>
      <footer>
        <button type="button" on.click={on.close()}>"Cancel"</button>
        <button class="primary">"Save"</button>
      </footer>
    </form>
  </dialog.AlertDialog>
}

pub view WithdrawDialog(card: ReferenceCard, on.close) {
  live loaded = Server.references.withdrawal(card.id)

  <dialog.Dialog aria-label="Withdraw your reference" on.close={on.close()}>
    <hgroup>
      <h2>"Withdraw your reference for {card.sailor.name}?"</h2>
      <p>"The app will no longer show its words. The logbook will say that you withdrew it."</p>
    </hgroup>
    if @loaded is some(withdrawal) {
      <WithdrawForm withdrawal={withdrawal} on.close={on.close()}/>
    } else {
      <span class="spinner"></span>
    }
  </dialog.Dialog>
}

view WithdrawForm(withdrawal: Withdrawal, on.close) {
  live decision = calls.deciding_on(withdrawal)

  <form
    on.submit={
      await Server.references.withdraw(@decision.seen)
      toasts.show("Your reference has been withdrawn.")
    }
  >
    <Consequences shifts={withdrawal.shifts}/>
    <EndangeredPlaces places={withdrawal.endangered}/>
    <footer>
      <button type="button" on.click={on.close()}>"Keep it"</button>
      <button class="danger">"Withdraw it"</button>
    </footer>
  </form>
}
