import vectors { vec2 }
import ./helpers { retracing_push }
import ./lunches { menu }

test "the advice leads through a lunch, one step at a time" {
  var game = Game(menu[0]), said = List<Text>()
  game.tick(vec2(0.0, 1.0))
  while not game.phase.is_won() {
    if said.last() != advice(game) { said.push(advice(game)) }
    game.tick(retracing_push(game))
  }

  expect said == [
    "Go clockwise round Chili, across its stripe and no other.",
    "Go counterclockwise round Jade, across its stripe and no other.",
    "No windings left! Move to where the door can see the cart.",
    "Nothing's in the way. The line is pulling straight…",
  ]
}

test "the advice says how to start, when the line is at full stretch, and when lunch is over" {
  var game = Game(menu[0])
  expect advice(game)
    == "Hold the arrow keys, or press and hold on the floor, to push the red cart."
  chili = game.line.tables[1].center.vector()
  while not game.is_stretched() {
    inward = (chili - game.cart.position).normalize_or_zero()
    game.tick(inward + inward.perpendicular())
  }

  expect advice(game)
    == "The line can't stretch any further. Go clockwise round Chili, across its stripe and no other."
  while game.phase == :unwinding { game.tick(vec2(0.0, 0.0)) }
  expect advice(game)
    == "Ten minutes have gone, and so has lunchtime. Start over for a fresh batch."
}
