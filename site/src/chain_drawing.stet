// A chain of trust as a picture, with the sailor at the top and the manager at the bottom.
import extra/zoomable { Zoomable }
import ../../share/level { rank_of }
import ../../src/chain { Step }
import ../../src/roll { Sailor }
import ./parts { title_of }
import ./rigging { card_height, card_width, Knot, Point }

pub view ChainDrawing(steps: [Step]) {
  live managers = managers_in(steps)
  live plan = rigging.plan(knots(steps, @managers))

  <Zoomable label="The chain of trust" class="chain">
    <svg
      viewBox="0 0 {@plan.width} {@plan.height}"
      style.max-width="{@plan.width}px"
      aria-hidden="true"
    >
      <defs>
        <marker
          id="arrow"
          viewBox="0 0 10 10"
          refX="9"
          refY="5"
          markerWidth="5"
          markerHeight="5"
          orient="auto-start-reverse"
        >
          <path d="M0 0 L10 5 L0 10 z"/>
        </marker>
      </defs>
      for i, rope in @plan.ropes key i {
        <path
          class="rope"
          class.appoints={rope.lower.starts_with(office)}
          d={rope.path()}
          marker-start="url(#arrow)"
        />
      }
      for i, step in steps key step.sailor.id {
        corner = @plan.cards.get(step.sailor.id) else continue
        <SailorCard sailor={step.sailor} corner={corner} is_top={i == 0}/>
      }
      for manager in @managers {
        corner = @plan.cards.get(office + manager.id) else continue
        <g class="knot office" transform="translate({corner.x} {corner.y})">
          <rect width={card_width} height={card_height} rx="27"/>
          <text class="name" x={card_width / 2} y="24">{fitted(manager.name)}</text>
          <text x={card_width / 2} y="41">"Manager"</text>
        </g>
      }
    </svg>
  </Zoomable>
}

view SailorCard(sailor: Sailor, corner: Point, is_top: Bool) {
  <g class="knot" class.top={is_top} transform="translate({corner.x} {corner.y})">
    <rect width={card_width} height={card_height} rx="8"/>
    <text class="name" x="12" y="22">{fitted(sailor.name)}</text>
    <rect class="board" x="12" y="31" width="29" height="13" rx="3"/>
    for stripe in 0..rank_of(sailor.level) {
      <rect class="stripe" x={16 + stripe * 5} y="31" width="3" height="13"/>
    }
    <text x="48" y="42">{title_of(sailor.level)}</text>
  </g>
}

// A manager may be in the chain as a sailor too, so their knot's id begins with this.
const office = "office:"

fn managers_in(steps: [Step]) -> List<Sailor> {
  var managers = List<Sailor>()
  for step in steps {
    if step.support is :appointed(anchor) and not managers.has(anchor.manager) {
      managers.push(anchor.manager)
    }
  }

  managers
}

fn knots(steps: [Step], managers: [Sailor]) -> List<Knot> {
  steps.map(step => Knot { id: step.sailor.id, height: step.height, rests_on: rests_on(step) })
    + managers.map(manager => Knot { id: office + manager.id, height: -1, rests_on: [] })
}

fn rests_on(step: Step) -> List<Text> {
  match step.support {
    :appointed(anchor) => [office + anchor.manager.id]
    :vouched(citations) => citations.map(citation => citation.writer.id)
  }
}

// SVG text doesn't wrap. The list beside the picture has each name in full.
fn fitted(name: Str) -> Text {
  if name.size <= 21 { name } else { "{name.first_bytes(19)}…" }
}
