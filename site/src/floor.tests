import ./helpers { at, jade_and_chili }

const jade = Table { cloth: :jade, center: Point { x: 0, y: 4000 } }

test "a stretch through a table isn't clear, though both its ends are" {
  expect not jade.is_clear_of(at(-3000, 4000), at(3000, 4000))
}

test "a stretch may just graze the clearance" {
  expect jade.is_clear_of(at(700, 0), at(700, 8000))
  expect not jade.is_clear_of(at(699, 0), at(699, 8000))
}

test "a stretch that points at a table is clear if it stops short" {
  expect jade.is_clear_of(door, at(0, 3300)) and jade.is_clear_of(at(0, 3300), door)
  expect not jade.is_clear_of(door, at(0, 3301)) and not jade.is_clear_of(at(0, 3301), door)
}

test "a place outside the room is rounded to its wall" {
  expect Point.nearest(vec2(-9000.0, 1200.6)) == at(-6500, 1201)
}

test "two tables may not share a cloth" {
  expect have_own_cloths(jade_and_chili) and not have_own_cloths(jade_and_chili + [jade])
}
