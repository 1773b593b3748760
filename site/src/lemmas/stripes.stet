part of stripes

spec fn count_of(turn: Turn?) -> Int {
  if turn == :clockwise { 1 } else if turn == :counterclockwise { -1 } else { 0 }
}

// For one table, going by a corner crosses its stripe as often, on balance, as going straight.
proof fn crossings_add_up(table: Table, a: Point, corner: Point, b: Point) {
  require is_outside(table, a, corner, b)
  claim count_of(crossing(table, a, corner)) + count_of(crossing(table, corner, b))
    == count_of(crossing(table, a, b))

  center = table.center
  (first, second, third) = (cross(center, a, corner), cross(center, corner, b), cross(center, b, a))
  (past_a, past_b) = (cross(door, center, a), cross(door, center, b))
  past_corner = cross(door, center, corner)

  // These can't add up to nothing if their signs all agree.
  prove first * past_b + second * past_a + third * past_corner == 0
  sign_of_product(first, past_b)
  sign_of_product(second, past_a)
  sign_of_product(third, past_corner)
}

proof fn sign_of_product(a: Int, b: Int) {
  claim (a * b > 0) == ((a > 0 and b > 0) or (a < 0 and b < 0))
  claim (a * b == 0) == (a == 0 or b == 0)
}

// A step that stays past the last table meets the stripes of none of the first `count`.
proof fn meets_no_earlier(list: [Winding], tables: [Table], count: Int, a: Point, b: Point) {
  require in_order(tables) and 0 <= count < tables.size
  require is_past(tables[tables.size - 1], a) and is_past(tables[tables.size - 1], b)
  claim after_step(list, tables[..count], a, b) == list

  if count == 0 { return }
  meets_no_earlier(list, tables, count - 1, a, b)
}

// This goes by induction on the tables, with a case for each way of meeting the last one's stripe.
proof fn two_steps_as_one(list: [Winding], tables: [Table], a: Point, corner: Point, b: Point) {
  require in_order(tables) and has_nothing_to_cancel(list)
  require every table in tables { is_outside(table, a, corner, b) }

  spec by_corner = after_step(after_step(list, tables, a, corner), tables, corner, b)
  spec straight = after_step(list, tables, a, b)
  claim by_corner == straight

  last = tables.last() else return
  others = tables[..tables.size - 1]
  clockwise = Winding { cloth: last.cloth, turn: :clockwise }
  counterclockwise = Winding { cloth: last.cloth, turn: :counterclockwise }
  backed = with_winding(list, counterclockwise)
  halfway = after_step(list, others, a, corner)

  crossings_add_up(last, a, corner, b)
  match (crossing(last, a, corner), crossing(last, corner, b)) {
    (none, none) | (none, some(:clockwise)) => { two_steps_as_one(list, others, a, corner, b) }
    (some(:counterclockwise), none) => { two_steps_as_one(backed, others, a, corner, b) }
    (some(:clockwise), none) => {
      two_steps_as_one(list, others, a, corner, b)
      meets_no_earlier(halfway, tables, others.size, corner, b)
    }
    (none, some(:counterclockwise)) => {
      two_steps_as_one(backed, others, a, corner, b)
      meets_no_earlier(backed, tables, others.size, a, corner)
    }
    (some(:clockwise), some(_)) => {
      two_steps_as_one(list, others, a, corner, b)
      windings.opposites_cancel(halfway, clockwise, counterclockwise)
    }
    (some(:counterclockwise), some(_)) => {
      two_steps_as_one(backed, others, a, corner, b)
      meets_no_earlier(list, tables, others.size, a, b)
      meets_no_earlier(backed, tables, others.size, a, b)

      // With nothing between them, the two crossings of the last stripe are neighbors.
      windings.opposites_cancel(list, counterclockwise, clockwise)
    }
  }
}

spec fn begin_alike(a: [Winding], b: [Winding], count: Int) -> Bool {
  count <= a.size and count <= b.size and every i in 0..count { a[i] == b[i] }
}

// A winding that a step doesn't go against stays on the list, and so does everything under it.
proof fn keeps_the_rest(list: [Winding], tables: [Table], a: Point, b: Point, at: Int) {
  require 0 <= at < list.size
  claim goes_against(list[at], tables, a, b)
    or begin_alike(after_step(list, tables, a, b), list, at + 1)

  last = tables.last() else return
  others = tables[..tables.size - 1]
  backed = with_winding(list, Winding { cloth: last.cloth, turn: :counterclockwise })
  keeps_the_rest(list, others, a, b, at)
  if at < backed.size { keeps_the_rest(backed, others, a, b, at) }
}

// A step and a fold can come in either order.
proof fn step_without(list: [Winding], tables: [Table], cloth: Cloth, a: Point, b: Point) {
  claim without(after_step(list, tables, a, b), cloth)
    == after_step(without(list, cloth), tables.filter(table => table.cloth != cloth), a, b)

  last = tables.last() else return
  others = tables[..tables.size - 1]
  clockwise = Winding { cloth: last.cloth, turn: :clockwise }
  counterclockwise = Winding { cloth: last.cloth, turn: :counterclockwise }
  step_without(list, others, cloth, a, b)
  step_without(with_winding(list, counterclockwise), others, cloth, a, b)
  winding_without(after_step(list, others, a, b), clockwise, cloth)
  winding_without(list, counterclockwise, cloth)
}

// So can a new winding and a fold.
proof fn winding_without(list: [Winding], winding: Winding, cloth: Cloth) {
  claim without(with_winding(list, winding), cloth)
    == if winding.cloth == cloth {
      without(list, cloth)
    } else {
      with_winding(without(list, cloth), winding)
    }

  // If the new winding cancels the last one before the fold, it does so after the fold too.
  last = list.last() else return
  if windings.are_opposite(last, winding) {
    windings.opposites_cancel(without(list[..list.size - 1], cloth), last, winding)
  }
}
