import vectors { vec2 }
import ./cart
import ./helpers { jade_and_chili }

test "a diner reaches a seat without walking over a table" {
  var diner = Diner { ticket: each(1..=99), position: vec2(5000.0, 3000.0) }
  seat = seats_for(99, jade_and_chili, vec2(5500.0, 3500.0))[diner.ticket - 1]
  for _ in 0..900 {
    diner.walk(seat, jade_and_chili)
    expect jade_and_chili.all(table => (diner.position - table.center.vector()).length() > 779.0)
  }

  expect (diner.position - seat).length() < 1.0
}

test "a diner whose seat is under the cart stands beside it" {
  var diner = Diner { ticket: 1, position: vec2(0.0, 2000.0) }
  cart_center = seat_at(jade_and_chili[1], 0) + vec2(200.0, 300.0)
  for _ in 0..900 {
    diner.walk(seats_for(1, jade_and_chili, cart_center)[0], jade_and_chili)
  }

  expect cart.radius < (diner.position - cart_center).length() < 1000.0
}

test "a diner who starts exactly opposite their seat walks round the table" {
  var diner = Diner { ticket: 1, position: vec2(0.0, 4000.0) }
  seat = seat_at(jade_and_chili[0], 0)
  for _ in 0..900 { diner.walk(seat, jade_and_chili) }
  expect (diner.position - seat).length() < 1.0
}

test "from every side of a table, a diner gets to each of its seats without dawdling" {
  table = jade_and_chili[0]
  (center, seat) = (table.center.vector(), seat_at(table, each(0..3 * seats_in_row)))
  for sixteenth in 0..16 {
    side = (seat - center).normalize_or_zero().rotate(direction(F64(sixteenth) * tau / 16.0))
    var diner = Diner { ticket: 1, position: center + side * 1500.0 }

    // It's under four meters to the table, half way round it and out to the third row.
    for _ in 0..80 {
      before = copy diner.position
      diner.walk(seat, jade_and_chili)
      expect (diner.position - before).length() < stride + 1.0
      expect (diner.position - center).length() > 779.0
    }

    expect (diner.position - seat).length() < 1.0
  }
}
