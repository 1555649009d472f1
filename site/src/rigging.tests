type Pick = Int where 0 <= it <= 99

// Each pair adds a knot that rests on two earlier ones. Returns those that the last one reaches.
fn drawn_knots(pairs: [(Pick, Pick)]) -> List<Knot> {
  var knots = ["a", "b", "c"].map(id => Knot { id, height: 0, rests_on: [] })
  for (first, second) in pairs {
    at = first % knots.size
    under = [knots[at], knots[(at + 1 + second % (knots.size - 1)) % knots.size]]
    height = 1 + max(under[0].height, under[1].height)
    knots.push(Knot { id: "{knots.size}", height, rests_on: under.map(it => it.id) })
  }

  var reached = List<Knot>()
  for knot in reverse knots {
    if reached.is_empty() or reached.any(it => it.rests_on.has(knot.id)) { reached.push(knot) }
  }

  reached
}

fn is_on(card: Point, point: Point) -> Bool {
  card.x <= point.x <= card.x + card_width and card.y <= point.y <= card.y + card_height
}

test "every card is in the picture, and no two overlap" (pairs: [(Pick, Pick); 12]) {
  knots = drawn_knots(pairs)
  laid = plan(knots)
  expect laid.cards.keys().sorted() == knots.map(it => it.id).sorted()
  for id, card in laid.cards {
    expect 0 <= card.x <= laid.width - card_width and 0 <= card.y <= laid.height - card_height
    expect laid.cards.all((other_id, other) => other_id == id or not is_on(card, other))
  }
}

test "each rope joins its own two cards, and touches no other" (pairs: [(Pick, Pick); 12]) {
  knots = drawn_knots(pairs)
  laid = plan(knots)
  wanted = knots.flat_map(knot => knot.rests_on.map(lower => (knot.id, lower)))
  expect laid.ropes.map(rope => (rope.upper, rope.lower)).sorted() == wanted.sorted()
  for rope in laid.ropes {
    touched = rope.points.flat_map(
      point => laid.cards.keys()
        .filter(id => laid.cards.get(id) is some(card) and is_on(card, point))
    )
    expect touched == [rope.upper, rope.lower]
  }
}

test "a rope's path goes through its points" {
  rope = Rope { upper: "a", lower: "b", points: [Point { x: 10, y: 20 }, Point { x: 50, y: 60 }] }
  expect rope.path() == "M10 20 C10 40 50 40 50 60"
}
