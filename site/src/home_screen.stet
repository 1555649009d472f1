// The first screen: where you stand, what's waiting for you, and the latest from the logbook.
import avatar { Avatar }
import icons { Icon }
import ../../src/account
import ../../src/delivery_views { DeliveryCard }
import ../../src/home { Agenda, Prompt }
import ../../src/logbook
import ./delivery_parts { offered_at, OfferPrompt, Risks, StandingWord }
import ./ladder { Ladder }
import ./layout { Shell }
import ./logbook_screen { LogLines }
import ./parts { SailorLink, title_of }
import ./passage_parts { ConfirmButtons }
import ./reference_dialogs { Occasion, VouchButton, VouchDialog }
import ./voyage_parts { dates, particulars, route }

const latest_entries = 6

view HomeScreen() at "/" in Shell {
  live account = await Server.account.me()
  live agenda = await Server.home.agenda()
  live log = await Server.logbook.page(none, none)
  live me = @agenda.me

  // A manager who doesn't sail has no use for their own levels.
  live is_ashore = @account.is_manager and @me.level is none

  <title>"Vouched For at Sea"</title>
  <header>
    <hgroup>
      <h1>"Welcome aboard, {@me.name}"</h1>
      <p>
        if @is_ashore { "You manage the firm. " } else { "Your level: {title_of(@me.level)}. " }
        <a href="/crew/{@me.id}">"See your profile"</a>
      </p>
    </hgroup>
    <a class="button" href="/log-passage"><Icon name={icons.plus}/>"Log a passage"</a>
  </header>
  if not @is_ashore { <Ladder rungs={@agenda.ladder}/> }
  <div class="columns">
    <section class="stack">
      <h2>"Waiting for you"</h2>
      <Tasks agenda={@agenda}/>
      <Bookings deliveries={@agenda.deliveries.filter(it => offered_at(it) is none)}/>
    </section>
    <section>
      <header><h2>"Latest in the logbook"</h2><a href="/logbook">"Read it all"</a></header>
      <LogLines lines={@log.lines[..min(latest_entries, @log.lines.size)]}/>
    </section>
  </div>
}

view Tasks(agenda: Agenda) {
  var vouching: Occasion? = none

  for delivery in agenda.at_risk {
    <div class="card prompt at-risk">
      <div>
        <h3><a href="/deliveries/{delivery.id}">{delivery.voyage.yacht}</a> " is at risk"</h3>
        <p class="muted">"{route(delivery.voyage)} · {dates(delivery.voyage)}"</p>
        <Risks delivery={delivery}/>
      </div>
    </div>
  }
  for delivery in agenda.deliveries {
    if offered_at(delivery) is some(at) { <OfferPrompt delivery={delivery} at={at}/> }
  }
  if agenda.newcomers > 0 {
    <div class="card prompt">
      <h3>"{agenda.newcomers.with_noun("newcomer is", "newcomers are")} waiting to be let in"</h3>
      <a class="button" href="/people">"See who"</a>
    </div>
  }
  if agenda.needs_appointments {
    <div class="card prompt">
      <div>
        <h3>"Appoint at least two senior sailors"</h3>
        <p class="muted">
          "Nobody can earn a level until two people hold it. "
          <a href="/people">"Invite them"</a>
          " first."
        </p>
      </div>
      <a class="button" href="/appointments">"Appoint"</a>
    </div>
  }
  for passage in agenda.to_confirm {
    <div class="card prompt">
      <div>
        <h3>"Were you on " <a href="/passages/{passage.id}">{route(passage.voyage)}</a> "?"</h3>
        <p class="muted">{particulars(passage.voyage)}</p>
      </div>
      <ConfirmButtons
        id={passage.id}
        voyage={passage.voyage}
        crew_revision={passage.crew_revision}
      />
    </div>
  }
  if not agenda.to_vouch_for.is_empty() {
    <ul class="list to-vouch">
      for prompt in agenda.to_vouch_for key (prompt.sailor.id, prompt.passage.id) {
        <PromptRow prompt={prompt} on.vouch={@vouching = value}/>
      }
    </ul>
  } else if agenda.to_confirm.is_empty()
      and agenda.at_risk.is_empty()
      and agenda.deliveries.all(it => offered_at(it) is none)
      and agenda.newcomers == 0
      and not agenda.needs_appointments {
    <p class="empty">
      "All's well. Offers, passages to confirm and shipmates to vouch for will appear here."
    </p>
  }
  if @vouching is some(occasion) {
    <VouchDialog occasion={occasion} on.close={@vouching = none}/>
  }
}

view Bookings(deliveries: List<DeliveryCard>) {
  if deliveries.is_empty() { return }
  <h2>"Your deliveries"</h2>
  <ul class="list bookings">
    for delivery in deliveries {
      <li>
        <div>
          <a href="/deliveries/{delivery.id}">{delivery.voyage.yacht}</a>
          <small>"{route(delivery.voyage)} · {dates(delivery.voyage)}"</small>
        </div>
        <StandingWord standing={delivery.standing}/>
      </li>
    }
  </ul>
}

view PromptRow(prompt: Prompt, on.vouch: Occasion) {
  live occasion = Occasion {
    sailor: prompt.sailor,
    passage_id: prompt.passage.id,
    voyage: prompt.passage.voyage,
  }

  <li>
    <Avatar name={prompt.sailor.name}/>
    <div>
      <SailorLink sailor={prompt.sailor}/>
      <small>
        "{title_of(prompt.sailor.level)}. Sailed {route(prompt.passage.voyage)} with you."
      </small>
    </div>
    <VouchButton occasion={@occasion} on.vouch={on.vouch(value)}/>
  </li>
}
