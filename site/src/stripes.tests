import ./helpers { at, jade_and_chili }
import ./windings { ccw, cw }

fn read(path: [Point]) -> List<Winding> {
  var found = Windings()
  for i in 1..path.size { wind(edit found, jade_and_chili, path[i - 1], path[i]) }
  found.list
}

test "passing behind a table from right to left is clockwise on the screen" {
  expect read([at(5000, 6000), at(0, 6000)]) == [cw(:jade)]
  expect read([at(0, 6000), at(5000, 6000)]) == [ccw(:jade)]
}

test "passing between the door and the tables winds nothing" {
  expect read([at(5000, 2000), at(-5000, 2000)]).is_empty()
}

test "one long step meets the stripes in the order that it walks" {
  expect read([at(5000, 6000), at(-5000, 6000)]) == [cw(:jade), cw(:chili)]
  expect read([at(-5000, 6000), at(5000, 6000)]) == [ccw(:chili), ccw(:jade)]
}

test "a stop exactly on a stripe counts once if the path goes on, and not if it turns back" {
  expect read([at(5000, 6000), at(3000, 6000), at(0, 6000)]) == [cw(:jade)]
  expect read([at(5000, 6000), at(3000, 6000), at(5000, 6000)]).is_empty()
  expect read([at(0, 6000), at(3000, 6000), at(0, 6000)]).is_empty()
}

expect are_in_order(jade_and_chili) and not are_in_order(jade_and_chili.reversed())
