import ./game { Game }
import ./helpers { unwound }
import ./tightening { tighten }

test "each lunch's line starts with just the windings on the menu, and ends at the cart" {
  for lunch in menu {
    line = lunch.room.tangle(lunch.tangle)
    expect line.windings.list == lunch.tangle and line.end() == lunch.room.start
  }
}

test "a surprise has more windings than tables" (seed: u32) {
  lunch = surprise(seed)
  expect lunch.room.tables.size < lunch.tangle.size <= 8
}

test "a surprise winds no table more than twice" (seed: u32) {
  tangle = surprise(seed).tangle
  expect tangle.all(winding => tangle.count(other => other.cloth == winding.cloth) <= 2)
}

test "a surprise can be unwound by driving" {
  lunch = surprise(each(0..20))
  game = Game(lunch)
  expect game.line.windings.list == lunch.tangle and unwound(game).phase == :serving
}

expect lunch_after("Figure Eight") == menu[1]
expect lunch_after("Long Life Noodle") is none and lunch_after(surprise_title) is none

test "a line that's left alone comes to rest" {
  var line = Game(menu[each(0..6)]).line
  for _ in 0..1200 { tighten(edit line) }
  resting = copy line
  tighten(edit line)
  expect line == resting
}
