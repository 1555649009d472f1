// The chain of references behind a sailor's level.
import icons { Icon }
import locale
import ../../src/chain { Link }
import ./chain_drawing { ChainDrawing }
import ./parts { day_of, LevelTag, SailorLink }
import ./passage_parts { route }

pub view Chain(links: [Link]) {
  if links.is_empty() {
    <p class="empty">
      "There's no chain yet. A level takes an appointment, or references from two people who hold it."
    </p>
  } else {
    <div class="chain-and-links">
      <figure>
        <ChainDrawing links={links}/>
        <figcaption class="muted">
          "A solid arrow is a reference, and a dashed one is an appointment."
        </figcaption>
      </figure>
      <ol class="links" aria-label="The chain, link by link">
        for link in links key link.sailor.id { <LinkInWords link={link}/> }
      </ol>
    </div>
  }
}

view LinkInWords(link: Link) {
  <li class.anchored={link.support is :appointed(_)}>
    <div class="row">
      <strong><SailorLink sailor={link.sailor}/></strong><LevelTag level={link.sailor.level}/>
    </div>
    match link.support {
      :vouched(citations) => for citation in citations key citation.writer.id {
        <p>
          "Vouched for as {citation.level.noun} by {citation.writer.name} "
          <a href="/passages/{citation.passage_id}">
            "{route(citation.voyage)}, arrived {locale.date(citation.voyage.arrived)}"
          </a>
        </p>
      }
      :appointed(anchor) => {
        <p>
          <Icon name={icons.anchor}/>
          "Appointed by {anchor.manager.name} on {day_of(anchor.made_at)}"
        </p>
        if not anchor.reason.is_blank() { <p><q>{anchor.reason}</q></p> }
      }
    }
  </li>
}
