import ./helpers { at, line_along }
import ./windings { cw }

test "the line isn't led through a table" {
  var line = line_along([at(0, 4000)])
  expect not line.lead_to(at(4000, 4000))
  expect line.end() == at(0, 4000) and line.is_straight()
}

test "an empty corner is cut" {
  var line = line_along([at(500, 2000), at(0, 4000)])
  expect not line.is_straight()
  line.cut_corner(1)
  expect line.is_straight()
}

test "no change hops the line over a table, even to open floor on its other side" {
  wound = line_along([at(6000, 4000), at(0, 7000)])
  expect wound.windings.list == [cw(:jade)]
  var line = copy wound
  line.cut_corner(1)
  line.move_corner(1, at(0, 4000))
  expect line == wound

  var straight = line_along([at(0, 7000)])
  straight.add_corner(1, at(6000, 4000))
  expect straight.is_straight()
}

test "a corner can be added and moved on open floor, but not onto a table" {
  var line = line_along([at(0, 7000)])
  line.add_corner(1, at(500, 4000))
  line.move_corner(1, at(1000, 4000))
  line.move_corner(1, at(1500, 4000))
  expect line.points == [door, at(1000, 4000), at(0, 7000)]
}

test "a fold leaves the line where it lay, and opens the floor where the table stood" {
  var line = line_along([at(6000, 4000), at(0, 7000), at(-6000, 4000)])
  expect line.windings.list == [cw(:jade), cw(:chili)]
  lay = copy line.points
  expect line.fold_away(:chili).folded == [1]
  expect line.points == lay and line.windings.list == [cw(:jade)]

  // This crosses Chili's place, and then its stripe.
  expect line.lead_to(at(0, 4000)) and line.lead_to(at(0, 7000)) and line.lead_to(at(-6000, 7000))
  expect line.windings.list == [cw(:jade)] and not line.lead_to(at(4000, 3250))
}

test "slack is pulled straight at once, even from round the back of a table" {
  var line = line_along([at(6000, 4000), at(0, 7000), at(6000, 4500), at(4000, 500), at(0, 4000)])
  line.pull_straight()
  expect line.points == [door, at(0, 4000)]
}

test "a line isn't pulled straight while it's wound, or while a table hides its end from the door" {
  (wound, hidden) =
    (line_along([at(6000, 4000), at(0, 7000)]), line_along([at(0, 5000), at(2500, 6000)]))
  expect hidden.windings.list.is_empty() and is_open(wound.tables, door, wound.end())
  for held in [wound, hidden] {
    var line = copy held
    line.pull_straight()
    expect line == held
  }
}
