import ./helpers { at }
import ./lunches
import ./cart
import ./floor

test "the tea cart keeps an even pace, lap after lap, and its line walks in its tracks" {
  tea = TeaRound([at(0, 1000), at(0, 7000), at(5000, 7000), at(5000, 1000)], 3)
  for tenth in 0..600 {
    seconds = F64(tenth) / 10.0
    here = tea.cart_at(seconds).position
    expect (tea.cart_at(seconds + 0.1).position - here).length().is_near(125.0, 1.0)

    // The third drinker is 1,500 mm behind, which takes 1.2 seconds.
    expect (tea.drinkers_at(seconds + 1.2)[2].position - here).length() < 0.001
  }
}

test "no tea round touches a table, or a dumpling cart that hasn't set off" {
  for lunch in lunches.regulars {
    tea = TeaRound(lunch.room.tea_route, lunch.drinkers)
    for tenth in 0..400 {
      here = tea.cart_at(F64(tenth) / 10.0).position
      expect (here - lunch.room.start.vector()).length() > cart_radius + cart.radius
      for table in lunch.room.tables {
        expect (here - table.center.vector()).length() > cart_radius + F64(floor.table_radius)
      }
    }
  }
}
