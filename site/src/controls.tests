import test_tabs { BrowserTab, css, open_tab, role, wait }
import ./player {
  cart_position, corners_of, figures, hold, open_lunch, open_muted, point_at, touch, unwind,
}

with test_tabs

const start = vec2(-1300.0, 1300.0)

fn is_tugged_to(tab: BrowserTab, place: Vector) -> Bool {
  [from, to] = corners_of(tab, css(".tug path")) else return false

  // A pixel is about 15 mm.
  from == cart_position(tab) and (to - place).length() < 30.0
}

test "each key pushes its own way, and the cart stops some time after it's let go" {
  set_time_limit(120s)
  (key, x, y) = each(("left", -1, 0), ("d", 1, 0), ("w", 0, -1), ("down", 0, 1))
  tab = open_tab("/")
  hold(tab, key, 400ms)
  wait(2s)
  stop = cart_position(tab)
  expect (stop - start).normalize_or_zero().dot(vec2(F64(x), F64(y))) > 0.999
  wait(500ms)
  expect cart_position(tab) == stop
}

test "W, A, S and D push just as the arrow keys do" {
  (letter, arrow) = each(("w", "up"), ("a", "left"), ("s", "down"), ("d", "right"))
  tab = open_muted()
  tab.set_frame_rate(10)
  wait(200ms)
  hold(tab, arrow, 400ms)
  by_arrow = cart_position(tab)
  tab.click("Start over")
  hold(tab, letter, 400ms)
  expect cart_position(tab) == by_arrow and by_arrow != start
}

test "opposite keys cancel out, and the clock waits until one of them is let go" {
  tab = open_lunch("Figure Eight")
  tab.key_down("left")
  hold(tab, "right", 1s)
  expect figures(tab)[1] == "0:00.0" and cart_position(tab) == start
  wait(500ms)
  expect figures(tab)[1] == "0:00.5"
  expect cart_position(tab).x < start.x and cart_position(tab).y == start.y
}

test "a held key outranks a held pointer, which takes over when the key is let go" {
  set_time_limit(120s)
  tab = open_lunch("Figure Eight")
  tab.key_down("down")
  point_at(tab, vec2(-5000.0, 1300.0))
  tab.pointer_down()
  wait(500ms)
  expect cart_position(tab).x == start.x and cart_position(tab).y > start.y
  tab.key_up("down")
  wait(5s)
  expect (cart_position(tab) - vec2(-5000.0, 1300.0)).length() < 100.0
}

test "a key that's pressed with Control, Alt or Command is left to the browser" {
  tab = open_muted()
  tab.key_down(each("ctrl", "alt", "meta"))
  hold(tab, "s", 300ms)
  expect cart_position(tab) == start
}

test "letting go of Command lets go of every key, since a Mac wouldn't report them" {
  tab = open_muted()
  tab.key_down("left")
  hold(tab, "meta", 250ms)
  wait(1s)
  expect start.x > cart_position(tab).x > -2000.0
}

test "the cart comes to a held pointer, and ignores one that only hovers" {
  set_time_limit(120s)
  tab = open_tab("/")
  point_at(tab, vec2(-4000.0, 1300.0))
  wait(500ms)
  expect cart_position(tab) == vec2(-1300.0, 1300.0)
  tab.pointer_down()
  wait(4s)
  tab.pointer_up()
  point_at(tab, vec2(0.0, 5000.0))
  wait(1s)
  expect (cart_position(tab) - vec2(-4000.0, 1300.0)).length() < 100.0
}

test "the cart follows a pointer that's dragged, and a press carries on after a pause" {
  set_time_limit(120s)
  tab = open_muted()
  tab.set_frame_rate(10)
  hold(tab, "left", 300ms)
  tab.click("Pause")
  point_at(tab, vec2(-2000.0, 1300.0))
  tab.pointer_down()
  point_at(tab, vec2(-4000.0, 1800.0))
  wait(4s)
  expect is_tugged_to(tab, vec2(-4000.0, 1800.0))
  expect (cart_position(tab) - vec2(-4000.0, 1800.0)).length() < 100.0
}

test "the latest finger steers, until it lifts or the touch is interrupted" {
  set_time_limit(120s)
  tab = open_muted()
  tab.set_frame_rate(10)
  touch(tab, vec2(3000.0, 1000.0))
  touch(tab, vec2(-4000.0, 1300.0), finger: 2)
  tab.finger_move(role(:img, "The dining room"), 2000.0, 2000.0)
  tab.finger_up()
  wait(300ms)
  expect is_tugged_to(tab, vec2(-4000.0, 1300.0))
  tab.cancel_touch()
  expect tab.count(css(".tug")) == 0
}

test "once the line is straight, nothing pushes the cart or pauses the serving" {
  set_time_limit(120s)
  tab = open_muted()
  expect tab.count(css(".steerable")) == 1
  unwind(tab)
  time = figures(tab)[1]
  expect tab.count(css(".steerable")) == 0 and tab.is_disabled("Pause")
  tab.press("p")
  wait(5s)
  parked = cart_position(tab)
  hold(tab, "left", 500ms)
  expect cart_position(tab) == parked and figures(tab)[1] == time
  expect tab.count(css(".diner")) == 33
    and tab.count(css(".steerable")) == 0
    and tab.count(css(".curtain")) == 0
}

test "a key's repeats don't interrupt its push" {
  tab = open_muted()
  tab.set_frame_rate(10)
  wait(200ms)
  hold(tab, "left", 600ms)
  steady = cart_position(tab)
  tab.click("Start over")
  tab.key_down("left")
  for _ in 0..6 {
    wait(100ms)
    tab.key_repeat("left")
  }

  expect cart_position(tab) == steady and steady != start
}
