fn places(queue: Queue) -> List<Int> { queue.waiting.map(customer => customer.behind_cart) }

test "customers spread evenly along a long line" {
  expect places(Queue(3, 3700)) == [700, 1700, 2700]
}

test "customers close up when the line shortens, but never into each other" {
  var queue = Queue(3, 3700)
  for _ in 0..100 { queue.shuffle(500) }

  // Each stops when less than a step is left.
  expect places(queue) == [700, 1136, 1567]
}

test "the front of the line is served first, and the next steps up" {
  var queue = Queue(3, 0)
  queue.serve_next()
  for _ in 0..100 { queue.shuffle(0) }
  expect queue.served == 1 and queue.waiting.map(customer => customer.ticket) == [2, 3]
  expect places(queue) == [706, 1137]
}

test "an empty queue can shuffle" {
  var queue = Queue(0, 1000)
  queue.shuffle(0)
  expect queue.waiting.is_empty()
}
