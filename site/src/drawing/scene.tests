import test_tabs { css, open_tab, wait }
import vectors { vec2 }
import ../helpers { distances_along }
import ../player {
  cart_position, corners_of, drawn_line, open_muted, position_of, seen_through, unwind_watching,
}
import ../trail { Trail }

with test_tabs

test "the glow leads back along the line from the cart, until the line is straight" {
  set_time_limit(120s)
  tab = open_muted()
  unwind_watching(tab, () => {
    is_won = tab.is_visible("Watch the replay")
    expect tab.count(css(".way-back")) == if is_won { 0 } else { 1 }
    if not is_won {
      (glow, line) = (corners_of(tab, css(".way-back")), drawn_line(tab))
      expect glow[0] == cart_position(tab)
      reach = distances_along(line.reversed(), glow)[glow.size - 1]
      expect reach.is_near(min(3600.0, Trail(line).length()), 2.0)
    }
  })
}

test "the tea cart is drawn on its track, with its line behind it" {
  tab = open_tab("/")
  wait(each(0s, 1s, 2s))
  track = corners_of(tab, css(".tea-route"))
  drinkers =
    List.filled_by(5, i => position_of(tab, css(".tea-ribbon" + " + .drinker".repeat(i + 1))))
  line = [position_of(tab, css(".tea-cart"))] + drinkers
  expect corners_of(tab, css(".tea-ribbon")) == line
  nose = seen_through(tab, css(".tea-cart"), vec2(1.0, 0.0))
  expect (nose - line[0]).dot((line[0] - line[1]).normalize_or_zero()) > 0.9
  distances = distances_along(track + track, line.reversed())
  expect (distances[5] - distances[0]).is_near(620.0 + 4.0 * 440.0, 3.0)
}
