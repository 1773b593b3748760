import test_tabs { BrowserTab, css, open_tab, wait }
import vectors { vec2 }
import ../floor { Vector }
import ../player { hold, open_muted, seen_through }

with test_tabs

fn body_way(tab: BrowserTab, way: Vector = vec2(1.0, 0.0)) -> Vector {
  seen_through(tab, css(".cart"), way) - seen_through(tab, css(".cart"), vec2(0.0, 0.0))
}

fn caster_ways(tab: BrowserTab) -> List<Vector> {
  List.filled_by(4, i => {
    caster = css(".caster:nth-of-type({i + 1})")
    body_way(
      tab,
      way: seen_through(tab, caster, vec2(1.0, 0.0)) - seen_through(tab, caster, vec2(0.0, 0.0)),
    )
  })
}

test "the casters are drawn swiveling to a push, and the body swinging round after them" {
  tab = open_tab("/")
  left = vec2(-1.0, 0.0)

  // The cart starts out facing away from its line, which is up the screen.
  expect body_way(tab).y < -0.99 and caster_ways(tab).all(way => way.y < -0.99)
  hold(tab, "left", 400ms)
  expect caster_ways(tab).all(way => way.dot(left) > body_way(tab).dot(left) + 0.1)
  hold(tab, "left", 1s)
  expect body_way(tab).dot(left) > 0.9 and caster_ways(tab).all(way => way.dot(left) > 0.9)
}

test "a bump shakes the cart for a moment" {
  tab = open_muted()
  expect tab.count(css(".cart.shaken")) == 0
  hold(tab, "up", 1s)
  expect tab.count(css(".cart.shaken")) == 1
  wait(1s)
  expect tab.count(css(".cart.shaken")) == 0
}
