// The customers, and where each one stands along the line.

// The first customer stands this far from the cart's center, and no two stand closer than the gap.
pub const counter_gap = 700
pub const closest_gap = 430

pub data Customer { key ticket: Int, behind_cart: Int }

pub type Queue { pub readonly waiting: List<Customer>, pub readonly served: Int }
  // Tickets are given out from the front, and those who wait still stand in that order.
  claim every i in 0..@waiting.size { @waiting[i].ticket == @served + i + 1 }
  claim every i in 1..@waiting.size {
    @waiting[i].behind_cart >= @waiting[i - 1].behind_cart + closest_gap
  }
  claim every customer in @waiting { customer.behind_cart >= counter_gap }

pub fn Queue.new(count: Size, line_length: Int) -> Queue {
  claim result.waiting.size == count and result.served == 0

  gap = even_gap(count, line_length)
  waiting =
    List.filled_by(count, i => Customer { ticket: i + 1, behind_cart: counter_gap + i * gap })
  Queue { waiting, served: 0 }
}

// People spread out to fill a long line. When it's too short for them, the last ones wait outside.
fn even_gap(count: Size, line_length: Int) -> Int {
  max(closest_gap, (line_length - counter_gap) / max(count, 1))
}

// Moves everyone one step toward an even spacing, each at their own pace.
pub fn Queue.shuffle(edit self, line_length: Int) {
  claim @served == old @served and @waiting.size == old @waiting.size

  gap = even_gap(@waiting.size, line_length)
  var shuffled = List<Customer>(), nearest = counter_gap
  for i, customer in @waiting {
    slowness = 5 + customer.ticket * 7 % 6
    step = (counter_gap + i * gap - customer.behind_cart) / slowness
    behind_cart = max(nearest, customer.behind_cart + step)
    shuffled.push(Customer { ..customer, behind_cart })
    nearest = behind_cart + closest_gap
  }

  @waiting = shuffled
}

pub fn Queue.serve_next(edit self) {
  require not @waiting.is_empty()
  claim @served == old @waiting[0].ticket and @waiting == (old @waiting)[1..]

  _ = @waiting.remove(0)
  @served += 1
}

// Nobody ever stands level with someone who came earlier, or ahead of them.
pub proof fn nobody_cuts_in(queue: Queue, a: Size, b: Size) {
  require a < queue.waiting.size and b < queue.waiting.size
  require queue.waiting[a].ticket < queue.waiting[b].ticket
  claim queue.waiting[a].behind_cart < queue.waiting[b].behind_cart

  if a + 1 < b { nobody_cuts_in(queue, a, b - 1) }
}
