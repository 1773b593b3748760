test "each lunch's line starts with just the windings on the menu, and ends at the cart" {
  for lunch in menu {
    line = lunch.room.tangle(lunch.tangle)
    expect line.windings.list == lunch.tangle and line.end() == lunch.room.start
  }
}
