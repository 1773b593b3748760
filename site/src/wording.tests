import vectors { vec2 }
import ./helpers { at, driven, folded, no_push, retracing_push }
import ./lunches { banquets, regulars }

test "the advice leads through a lunch, one step at a time" {
  var game = Game(regulars[0]), said = List<Text>()
  game.tick(vec2(0.0, 1.0))
  while not game.phase.is_won() {
    if said.last() != advice(game) { said.push(advice(game)) }
    game.tick(retracing_push(game))
  }

  expect said == [
    "Go clockwise round Chili, across its stripe and no other.",
    "Go counterclockwise round Jade, across its stripe and no other.",
    "No windings left! Move to where the door can see the cart.",
    "Nothing's in the way. The line is pulling straight…",
  ]
}

test "the advice says how to start, when the line is at full stretch, and when lunch is over" {
  var game = Game(regulars[0])
  expect advice(game)
    == "Hold the arrow keys, or press and hold on the floor, to push the red cart."
  chili = game.line.tables[1].center.vector()
  while not game.is_stretched() {
    inward = (chili - game.cart.position).normalize_or_zero()
    game.tick(inward + inward.perpendicular())
  }

  expect advice(game)
    == "The line can't stretch any further. Go clockwise round Chili, across its stripe and no other."
  while game.phase == :unwinding { game.tick(no_push) }
  expect advice(game)
    == "Ten minutes have gone, and so has lunchtime. Start over for a fresh batch."
}

test "the advice says how many windings a fold took, even if that's one or none" {
  expect advice(folded(driven(Game(banquets[2]), [at(-4200, 3500)])))
    == "Chili is folded away, and 1 winding went."
  spare = lunches.Lunch { ..banquets[0], tangle: [windings.cw(:jade)] }
  expect advice(folded(driven(Game(spare), [at(-1100, 5200)])))
    == "Ginger is folded away, and 0 windings went."
}

test "a banquet's note and first advice name no table" {
  for lunch in banquets + [lunches.banquet_surprise(0)] {
    said = lunch.note + advice(Game(lunch))
    expect said.contains("fold it away")
      and not windings.Cloth.all.any(it => said.contains(it.title))
  }
}

test "the replay's commentary tells of a fold, until a winding comes undone" {
  var game = folded(driven(Game(banquets[1]), [at(-3000, 4000), at(1100, 4700)]))
  while game.undoings.is_empty() {
    expect commentary(game) == "Plum is folded away, and 6 windings went. 2 windings to go."
    game.tick(retracing_push(game))
  }

  expect commentary(game) == "The winding clockwise round Ginger met its opposite. 1 winding to go."
}
