// Lays out a chain of trust as rows of cards, with a rope from each card to those that it rests on.
// A rope that passes a row gets a lane of its own there, so that it never runs behind a card.

pub const card_width = 176
pub const card_height = 54
const lane_width = 8
const gap_across = 20
const gap_down = 44
const margin = 16
const least_width = 480

// Each knot rests only on knots of a lower height.
pub data Knot { id: Text, height: Int, rests_on: List<Text> }

pub data Point { x: Int, y: Int }

// It runs down from `upper` to `lower`, through each of its points.
pub data Rope { upper: Text, lower: Text, points: List<Point> }

// `cards` has each knot's top left corner.
pub data Plan { width: Int, height: Int, cards: Map<Text, Point>, ropes: List<Rope> }

// A place in a row, for a knot's card or for the ropes that are on their way down to it. `x` is its
// middle, measured from the middle of the row.
data Slot { knot: Knot, is_card: Bool, x: Int = 0 }

// The first knot is the top one, and all the others can be reached from it.
pub fn plan(knots: [Knot]) -> Plan {
  require not knots.is_empty()

  rows = rows_of(knots)
  width = max(least_width, (rows.map(row => width_of(row)).max() else 0) + 2 * margin)
  var cards = Map<Text, Point>(), ropes = List<Rope>()
  for at, row in rows {
    for slot in row.filter(it => it.is_card) {
      cards[slot.knot.id] = Point { x: width / 2 + slot.x - card_width / 2, y: top_of(at) }
      ropes += ropes_from(rows, at, slot, width / 2)
    }
  }

  Plan { width, height: top_of(rows.size) - gap_down + margin, cards, ropes }
}

fn top_of(row: Int) -> Int { margin + row * (card_height + gap_down) }

fn Slot.width(self) -> Int {
  if @is_card { card_width } else { lane_width }
}

fn width_of(row: [Slot]) -> Int { row.sum(slot => slot.width() + gap_across) - gap_across }

// The ids of the slots that this one leads to in the next row.
fn Slot.leads_to(self) -> List<Text> {
  if @is_card { @knot.rests_on } else { [@knot.id] }
}

fn rows_of(knots: [Knot]) -> List<List<Slot>> {
  var rows = List<List<Slot>>(), row: List<Slot> = [Slot { knot: knots[0], is_card: true }]
  while not row.is_empty() {
    below = row_below(knots, row, knots[0].height - rows.size - 1)
    rows.push(row)
    row = below
  }

  rows
}

// Each slot goes under the middle of those that lead to it, which keeps most ropes from crossing.
fn row_below(knots: [Knot], above: [Slot], height: Int) -> List<Slot> {
  var pulls = Map<Text, List<Int>>()
  for slot in above {
    for id in slot.leads_to() { pulls.get_or_insert(id, []).push(slot.x) }
  }

  var row = pulls.map((id, xs) => {
    knot = knots.first_where(it => it.id == id) else panic("a knot rests on one that's missing")
    Slot { knot, is_card: knot.height >= height, x: xs.sum() / xs.size }
  })

  row.sort_by(slot => slot.x)

  var left = -width_of(row) / 2
  for edit slot in row {
    slot.x = left + slot.width() / 2
    left += slot.width() + gap_across
  }

  row
}

// A card's ropes leave it side by side, in the order of the slots that they go to.
fn ropes_from(rows: [List<Slot>], at: Size, card: Slot, middle: Int) -> List<Rope> {
  below = rows.get(at + 1) else return []
  ids = below.map(slot => slot.knot.id).filter(id => card.knot.rests_on.has(id))
  var ropes = List<Rope>()
  for place, id in ids {
    x = middle + card.x + (2 * place + 1 - ids.size) * card_width / 6
    start = Point { x, y: top_of(at) + card_height }
    ropes.push(Rope {
      upper: card.knot.id,
      lower: id,
      points: [start] + way_down(rows, at + 1, id, middle),
    })
  }

  ropes
}

fn way_down(rows: [List<Slot>], first_row: Size, id: Str, middle: Int) -> List<Point> {
  var points = List<Point>()
  for at in first_row..rows.size {
    slot = rows[at].first_where(it => it.knot.id == id) else break
    points.push(Point { x: middle + slot.x, y: top_of(at) })
    if not slot.is_card {
      points.push(Point { x: middle + slot.x, y: top_of(at) + card_height })
    }
  }

  points
}

// An SVG path, which is upright at each point.
pub fn Rope.path(self) -> Text {
  var path: Text = "M{@points[0].x} {@points[0].y}"
  for at in 1..@points.size {
    (from, to) = (@points[at - 1], @points[at])
    between = (from.y + to.y) / 2
    path.add(" C{from.x} {between} {to.x} {between} {to.x} {to.y}")
  }

  path
}
