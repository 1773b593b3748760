import vectors { vec2 }
import ./helpers { retracing_push }
import ./lunches { menu }

test "the advice leads through a lunch, one step at a time" {
  var game = Game(menu[0]), said = List<Text>()
  game.tick(vec2(0.0, 1.0))
  while not game.phase.is_won() {
    if said.last() != advice(game) { said.push(advice(game)) }
    game.tick(retracing_push(game))
  }

  expect said == [
    "Go clockwise round Chili, across its stripe and no other.",
    "Go counterclockwise round Jade, across its stripe and no other.",
    "No windings left! Move to where the door can see the cart.",
    "Nothing's in the way. The line is pulling straight…",
  ]
}
