// One passage, with its crew.
import avatar { Avatar }
import calls
import locale
import router
import widgets/dialog
import ../../src/passage_views { PassageDetail, Shipmate }
import ../../src/passages
import ./layout { Shell }
import ./parts { as_shown, LevelTag, SailorLink, SailorPicker }
import ./passage_parts { ConfirmButtons }
import ./reference_card { ReferenceList }
import ./reference_dialogs { Occasion, VouchButton, VouchDialog }
import ./voyage_parts { route, VoyageForm }

view PassageScreen(id: Text) at "/passages/{id}" in Shell {
  live passage = await Server.passage_views.one(id)
  live voyage = @passage.voyage
  var vouching: Occasion? = none

  <title>{route(@voyage)}</title>
  <header>
    <hgroup>
      <h1>{route(@voyage)}</h1>
      <p>"Aboard {@voyage.yacht}. Logged by " <SailorLink sailor={@passage.logger}/> "."</p>
    </hgroup>
    <PassageButtons passage={@passage}/>
  </header>
  if @passage.allowed.has(:confirm) {
    <div class="card prompt">
      <div>
        <h2>"Were you aboard?"</h2>
        <p class="muted">"Confirm it to count the miles, and to give and get references."</p>
      </div>
      <ConfirmButtons id={id} voyage={@voyage} crew_revision={@passage.crew_revision}/>
    </div>
  }
  <dl class="stats">
    <div><dt>"Departed"</dt><dd>{locale.date(@voyage.departed)}</dd></div>
    <div><dt>"Arrived"</dt><dd>{locale.date(@voyage.arrived)}</dd></div>
    <div><dt>"Nautical miles"</dt><dd>{@voyage.miles.with_commas()}</dd></div>
  </dl>
  <section>
    <header>
      <h2>"Crew"</h2>
      if @passage.allowed.has(:change_crew) {
        <SailorPicker
          label="Add a shipmate"
          leaving_out={@passage.crew.map(it => it.sailor.id)}
          on.pick={
            await Server.passages.add_shipmate(id, as_shown(@passage.crew_revision), value.id)
          }
        />
      }
    </header>
    <ul class="list crew">
      for shipmate in @passage.crew key shipmate.sailor.id {
        <ShipmateRow passage={@passage} shipmate={shipmate} on.vouch={@vouching = value}/>
      }
    </ul>
    if @passage.crew.any(it => it.is_me and it.sailor.level is none) {
      <p class="muted">"You can vouch for your shipmates once you hold a level yourself."</p>
    }
  </section>
  <section>
    <h2>"References from this passage"</h2>
    <ReferenceList cards={@passage.references} empty="Nobody has written one yet."/>
  </section>
  if @vouching is some(occasion) {
    <VouchDialog occasion={occasion} on.close={@vouching = none}/>
  }
}

view ShipmateRow(passage: PassageDetail, shipmate: Shipmate, on.vouch: Occasion) {
  live sailor = shipmate.sailor
  live seen = as_shown(passage.crew_revision)

  <li>
    <Avatar name={@sailor.name}/>
    <div><SailorLink sailor={@sailor}/><small><LevelTag level={@sailor.level}/></small></div>
    if not shipmate.is_confirmed {
      <span class="status warning">"Not confirmed yet"</span>
      if passage.allowed.has(:change_crew) {
        <button
          class="small ghost"
          aria-label="Remove {@sailor.name}"
          on.click={await Server.passages.remove_shipmate(passage.id, @seen, @sailor.id)}
        >
          "Remove"
        </button>
      }
    } else if shipmate.may_vouch {
      occasion = Occasion { sailor: @sailor, passage_id: passage.id, voyage: passage.voyage }
      <VouchButton class="small" occasion={occasion} on.vouch={on.vouch(value)}/>
    } else if shipmate.is_me and passage.allowed.has(:leave) {
      <button
        class="small ghost"
        on.click={
          if await dialog.confirm("Come off this passage's crew?", accept: "Come off") {
            await Server.passages.leave(passage.id, @seen, had_confirmed: true)
          }
        }
      >
        "I wasn't aboard"
      </button>
    }
  </li>
}

view PassageButtons(passage: PassageDetail) {
  live decision = calls.deciding_on(passage.revision)
  var is_correcting = false

  <div class="row">
    if passage.allowed.has(:correct) {
      <button on.click={@is_correcting = true}>"Correct"</button>
    }
    if passage.allowed.has(:delete) {
      <button
        on.click={
          if await dialog.confirm(
            "Delete this passage?",
            accept: "Delete passage",
            is_destructive: true,
          ) {
            await Server.passages.delete(passage.id, @decision.seen)
            router.replace("/passages")
          }
        }
      >
        "Delete"
      </button>
    }
  </div>
  if @is_correcting {
    <CorrectionDialog passage={passage} on.close={@is_correcting = false}/>
  }
}

view CorrectionDialog(passage: PassageDetail, on.close) {
  <dialog.AlertDialog aria-label="Correct this passage" on.close={on.close()}>
    <h2>"Correct this passage"</h2>
    <VoyageForm
      id={passage.id}
      voyage={passage.voyage}
      on.save={
        await Server.passages.correct(passage.id, as_shown(passage.revision), value)
        await on.close()
      }
      on.cancel={on.close()}
    />
  </dialog.AlertDialog>
}
