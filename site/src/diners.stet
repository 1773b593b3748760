// Customers who have their dumplings, and carry them off to a table.
import math { tau }
import ./cart { direction }
import ./floor { Table, Vector }
import ./tightening { standing_back }

const stride = 55.0
const nearest_seat = 780.0
const row_width = 290.0
const seats_in_row = 11

pub data Diner { key ticket: Int, position: Vector }

// Diners go to each table in turn. Each row stands in the gaps of the one before it.
fn Diner.seat(self, tables: [Table]) -> Vector {
  arrival = (@ticket - 1) / tables.size
  row = F64(arrival / seats_in_row)
  angle = (F64(arrival) + row / 2.0) * tau / F64(seats_in_row)
  tables[@ticket % tables.size].center.vector()
    + direction(angle) * (nearest_seat + row * row_width)
}

// Takes one tick's step toward the seat, sliding round any table that's in the way. If the cart is
// parked on the seat, the diner stands beside it.
pub fn Diner.walk(edit self, tables: [Table], cart_center: Vector) {
  way = standing_back(@seat(tables), cart_center, nearest_seat) - @position
  @position += way.normalize_or_zero() * min(way.length(), stride)
  for table in tables {
    @position = standing_back(@position, table.center.vector(), nearest_seat)
  }
}
