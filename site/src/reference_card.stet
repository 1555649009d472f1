// A reference, with its writer's buttons.
import avatar { Avatar }
import icons { Icon }
import ../../src/reference_cards { ReferenceCard }
import ./parts { day_of, LevelTag, SailorLink }
import ./reference_dialogs { RewordDialog, WithdrawDialog }
import ./voyage_parts { route }

pub view ReferenceList(cards: [ReferenceCard], empty: Str) {
  if cards.is_empty() { <p class="empty">{empty}</p> }
  <div class="references">
    for card in cards { <Card card={card}/> }
  </div>
}

view Card(card: ReferenceCard) {
  <article class="card reference">
    <header>
      <Avatar name={card.writer.name}/>
      <div class="two-lines">
        <h3>
          <SailorLink sailor={card.writer}/> " vouches for " <SailorLink sailor={card.sailor}/>
        </h3>
        <small>
          <a href="/passages/{card.passage_id}">{route(card.voyage)}</a>
          " · written {day_of(card.written_at)}"
          if card.reworded_at is some(at) { " · reworded {day_of(at)}" }
        </small>
      </div>
    </header>
    <blockquote>{card.remarks}</blockquote>
    if not card.advice.is_blank() {
      <aside class="advice">
        <small><Icon name={icons.lock}/>"Just between the two of you"</small>
        <p>{card.advice}</p>
      </aside>
    }
    if card.counts_as != card.level {
      <p class="alert warning">
        if card.counts_as is some(level) {
          "This counts only up to {level.noun}, which is {card.writer.name}'s own level now."
        } else {
          "This doesn't count while {card.writer.name} is unrated."
        }
      </p>
    }
    <footer>
      <LevelTag level={card.level}/>
      if card.is_mine { <WritersButtons card={card}/> }
    </footer>
  </article>
}

view WritersButtons(card: ReferenceCard) {
  var is_rewording = false
  var is_withdrawing = false
  live which = "your reference for {card.sailor.name}"

  <div class="row cell-buttons">
    <button class="small ghost" aria-label="Reword {@which}" on.click={@is_rewording = true}>
      "Reword"
    </button>
    <button class="small ghost" aria-label="Withdraw {@which}" on.click={@is_withdrawing = true}>
      "Withdraw"
    </button>
  </div>
  if @is_rewording {
    <RewordDialog card={card} on.close={@is_rewording = false}/>
  }
  if @is_withdrawing {
    <WithdrawDialog card={card} on.close={@is_withdrawing = false}/>
  }
}
