import test_tabs { BrowserTab, css, open_tab }
import vectors { vec2 }
import ../floor { Vector }
import ../lunches { regulars }
import ../player {
  cart_position, numbers_in, open_muted, position_of, seen_through, unwind_watching,
}

with test_tabs

// The way that the arrows point in the room, from the middle of an arrow's two ends to its tip.
fn arrows_way(tab: BrowserTab) -> Vector {
  path = tab.attribute(css(".arrows path:first-child"), "d") else panic("there's no arrow")
  [x, y, out_x, out_y, back_x, back_y] = numbers_in(path) else panic("that isn't an arrow")
  tip = vec2(x + out_x, y + out_y)
  tail = vec2(x, y).mix(tip + vec2(back_x, back_y), 0.5)
  drawn = [tail, tip].map(
    point => seen_through(tab, css(".stripe.next"), seen_through(tab, css(".arrows"), point))
  )
  (drawn[1] - drawn[0]).normalize_or_zero()
}

test "the arrows are on the last winding's stripe, and point against that winding" {
  // Chili's stripe runs down and to the left, and so does Ginger's.
  (title, cloth, x, y) =
    each(("Figure Eight", "chili", -0.83, -0.56), ("Lazy Susan", "ginger", 0.89, 0.45))
  tab = open_tab("/")
  tab.click(css("nav .title", text: title))
  expect tab.count(css(".arrows")) == 1 and tab.count(css(".cloth-{cloth} .arrows")) == 1
  expect (arrows_way(tab) - vec2(x, y)).length() < 0.02
}

test "each winding comes undone as the cart crosses the marked stripe the way that it points" {
  set_time_limit(120s)
  tab = open_muted()
  var left = 2
  var from = cart_position(tab)
  var way = arrows_way(tab)
  var table = position_of(tab, css(".stripe.next"))
  unwind_watching(tab, () => {
    to = cart_position(tab)
    if tab.count(css(".rail li")) != left {
      // The stripe's drawn angle is rounded to a degree.
      expect (from - table).dot(way) < 20.0
        and (to - table).dot(way) > -20.0
        and (to - from).dot(way) > 0.0
      left -= 1
    }

    from = to
    expect tab.count(css(".arrows")) == min(left, 1)
    if left > 0 {
      way = arrows_way(tab)
      table = position_of(tab, css(".stripe.next"))
    }
  })

  expect left == 0
}

test "each stripe is drawn from its table to the wall, straight away from the door" {
  lunch = regulars[each(0..6)]
  tab = open_tab("/")
  tab.click(css("nav .title", text: lunch.title))
  expect tab.count(css(".stripe")) == lunch.room.tables.size
  for table in lunch.room.tables {
    (center, stripe) = (table.center.vector(), ".stripe.cloth-{table.cloth.name}")
    expect position_of(tab, css(".table.cloth-{table.cloth.name}", text: table.cloth.title))
      == center
    expect tab.attribute(css(".table.cloth-{table.cloth.name} .cloth"), "r") == "560"
    path = tab.attribute(css("{stripe} .runner"), "d") else panic("there's no stripe")
    [x, y, far_x] = numbers_in(path) else panic("that isn't a straight stripe")
    end = seen_through(tab, css(stripe), vec2(far_x, y))
    expect seen_through(tab, css(stripe), vec2(x, y)) == center
    expect ((end - center).normalize_or_zero() - center.normalize_or_zero()).length() < 0.01
    expect end.x.abs() > 6500.0 or end.y > 8000.0
  }
}
