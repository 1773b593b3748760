fn windings_from(added: [Winding]) -> Windings {
  var windings = Windings()
  for winding in added { windings.add(winding) }
  windings
}

fn left_of(added: [Winding]) -> List<Winding> { windings_from(added).list }

test "neighboring opposites round one table cancel, from the inside out" {
  expect left_of([cw(:jade), ccw(:jade)]).is_empty()
  expect left_of([cw(:plum), ccw(:jade), cw(:chili), ccw(:chili), cw(:jade)]) == [cw(:plum)]
}

test "two windings the same way pile up" {
  expect left_of([cw(:jade), cw(:jade)]) == [cw(:jade), cw(:jade)]
}

test "opposites round different tables don't cancel" {
  expect left_of([cw(:jade), ccw(:chili)]) == [cw(:jade), ccw(:chili)]
}

test "opposites with another winding between them don't cancel" {
  knot = [cw(:jade), cw(:chili), ccw(:jade), ccw(:chili)]
  expect left_of(knot) == knot
}

test "any tangle comes out when it's retraced" (tangle: List<Winding>) {
  way_back = tangle.reversed().map(winding => Winding { ..winding, turn: winding.turn.opposite() })
  expect left_of(tangle + way_back).is_empty()
}

test "what has come undone is listed from the cart's end, and a new winding hides none of it" {
  earlier = windings_from([cw(:plum), cw(:jade), ccw(:chili)])
  expect windings_from([cw(:plum), cw(:ginger), ccw(:chili)]).undone_since(earlier)
    == [ccw(:chili), cw(:jade)]
  expect windings_from(earlier.list + [cw(:jade)]).undone_since(earlier).is_empty()
}
