// Customers who have their dumplings, and carry them off to a table.
import math { tau }
import ./cart { direction }
import ./floor { Table, Vector }
import ./tightening { standing_back }

const stride = 55.0
const nearest_seat = 780.0
const row_width = 290.0
const seats_in_row = 11

// A seat that's any closer than this to the cart's center is left empty.
const cart_gap = 700.0

pub data Diner { key ticket: Int, position: Vector }

// The seats of the first `count` diners, who go to each table in turn and take its next free one.
pub fn seats_for(count: Size, tables: [Table], cart_center: Vector) -> List<Vector> {
  claim result.size == count

  var seats = List<Vector>(), tried = List.filled(tables.size, 0)
  while seats.size < count {
    at = (seats.size + 1) % tables.size
    seat = seat_at(tables[at], tried[at])
    tried[at] += 1
    if (seat - cart_center).length() >= cart_gap { seats.push(seat) }
  }

  seats
}

// Each row stands in the gaps of the one before it.
fn seat_at(table: Table, number: Int) -> Vector {
  row = F64(number / seats_in_row)
  angle = (F64(number) + row / 2.0) * tau / F64(seats_in_row)
  table.center.vector() + direction(angle) * (nearest_seat + row * row_width)
}

// Takes one tick's step toward the seat, or else along the edge of a table that's in the way.
pub fn Diner.walk(edit self, seat: Vector, tables: [Table]) {
  way = seat - @position
  var step = way.normalize_or_zero() * min(way.length(), stride)
  for table in tables {
    away = @position - table.center.vector()
    if way.length() > stride and (away + step).length() < nearest_seat {
      along = away.perpendicular().normalize_or_zero() * stride
      step = if along.dot(way) >= 0.0 { along } else { -along }
    }
  }

  @position += step

  // The line passes closer to a table than its seats are, so a diner may have been served there.
  for table in tables {
    @position = standing_back(@position, table.center.vector(), nearest_seat)
  }
}
