// The chain of references behind a sailor's level.
import icons { Icon }
import locale
import ../../src/chain { Step }
import ./chain_drawing { ChainDrawing }
import ./parts { day_of, LevelTag, SailorLink }
import ./voyage_parts { route }

pub view Chain(steps: [Step]) {
  if steps.is_empty() {
    <p class="empty">
      "There's no chain yet. A level takes an appointment, or references from two people who hold it."
    </p>
  } else {
    <div class="chain-and-links">
      <figure>
        <ChainDrawing steps={steps}/>
        <figcaption class="muted">
          "A solid arrow is a reference, and a dashed one is an appointment."
        </figcaption>
      </figure>
      <ol class="links" aria-label="The chain, link by link">
        for step in steps key step.sailor.id { <StepInWords step={step}/> }
      </ol>
    </div>
  }
}

view StepInWords(step: Step) {
  <li class.anchored={step.support is :appointed(_)}>
    <div class="row">
      <strong><SailorLink sailor={step.sailor}/></strong><LevelTag level={step.sailor.level}/>
    </div>
    match step.support {
      :vouched(citations) => for citation in citations key citation.writer.id {
        <p>
          "Vouched for as {citation.level.noun} by {citation.writer.name} "
          <a href="/passages/{citation.passage_id}">
            "{route(citation.voyage)}, arrived {locale.date(citation.voyage.arrived)}"
          </a>
        </p>
      }
      :appointed(anchor) => {
        <p>
          <Icon name={icons.anchor}/>
          "Appointed by {anchor.manager.name} on {day_of(anchor.made_at)}"
        </p>
        if not anchor.reason.is_blank() { <p><q>{anchor.reason}</q></p> }
      }
    }
  </li>
}
