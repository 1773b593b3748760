import test_tabs { becomes_true, css, open_tab, wait }
import vectors { vec2 }
import ./player {
  cart_position, customers_in_turn, drawn_line, figures, hold, leave_the_page, open_lunch,
  open_muted, point_at, position_of, unwind,
}

with test_tabs

test "the first lunch is drawn with its tables, its customers and the tea line" {
  tab = open_tab("/")
  expect tab.texts(css(".table")) == ["Jade", "Chili"]
  expect tab.texts(css(".customer")).reversed() == List.filled_by(33, i => "{i + 1}")
  expect tab.count(css(".drinker")) == 5
  expect tab.count(css(".arrows")) == 1 and tab.count(css(".cloth-chili .arrows.clockwise")) == 1
}

test "the rail lists the windings from the door, and the advice is to undo the last" {
  tab = open_tab("/")
  expect tab.texts(css(".rail li")) == ["Jade", "Chili"]
  expect tab.attribute(css(".rail .cloth-jade"), "aria-label") == "clockwise round Jade"
  expect tab.attribute(css(".rail .cloth-chili"), "aria-label") == "counterclockwise round Chili"
  hold(tab, "down", 100ms)
  expect tab.is_visible("Go clockwise round Chili, across its stripe and no other.")
}

test "each key pushes its own way, and the cart stops some time after it's let go" {
  set_time_limit(120s)
  (key, x, y) = each(("left", -1, 0), ("d", 1, 0), ("w", 0, -1), ("down", 0, 1))
  tab = open_tab("/")
  start = cart_position(tab)
  hold(tab, key, 400ms)
  wait(2s)
  stop = cart_position(tab)
  expect (stop - start).normalize_or_zero().dot(vec2(F64(x), F64(y))) > 0.999
  wait(500ms)
  expect cart_position(tab) == stop
}

test "the clock starts at the first push, and a wall is a bump" {
  set_time_limit(120s)
  tab = open_tab("/")
  wait(1s)
  expect figures(tab) == ["2", "0:00.0", "0"]
  hold(tab, "up", 1050ms)
  expect figures(tab) == ["2", "0:01.0", "1"]
}

test "the cart comes to a held pointer, and ignores one that only hovers" {
  set_time_limit(120s)
  tab = open_tab("/")
  point_at(tab, vec2(-4000.0, 1300.0))
  wait(500ms)
  expect cart_position(tab) == vec2(-1300.0, 1300.0)
  tab.pointer_down()
  wait(4s)
  tab.pointer_up()
  point_at(tab, vec2(0.0, 5000.0))
  wait(1s)
  expect (cart_position(tab) - vec2(-4000.0, 1300.0)).length() < 100.0
}

test "pausing stops the clock and both carts, and a push carries on" {
  tab = open_tab("/")
  hold(tab, "left", 550ms)
  tab.click("Pause")
  before = (cart_position(tab), position_of(tab, css(".tea-cart")))
  wait(1s)
  expect (cart_position(tab), position_of(tab, css(".tea-cart"))) == before
  expect tab.is_visible("Paused") and figures(tab)[1] == "0:00.5"
  hold(tab, "left", 520ms)
  expect not tab.is_visible("Paused") and figures(tab)[1] == "0:01.0"
}

test "starting over lets go of a key that's still held" {
  set_time_limit(120s)
  tab = open_tab("/")
  tab.key_down("up")
  wait(1s)
  tab.click("Start over")
  wait(500ms)
  expect figures(tab) == ["2", "0:00.0", "0"] and cart_position(tab) == vec2(-1300.0, 1300.0)
}

test "once the line is unwound it's drawn straight, and everyone is served" {
  set_time_limit(120s)
  tab = open_muted()
  unwind(tab)
  expect drawn_line(tab) == [vec2(0.0, 0.0), cart_position(tab)]
  expect figures(tab)[0] == "0" and tab.count(css(".rail li")) == 0
  wait(1s)
  tickets = tab.texts(css(".customer")).reversed()
  served = tab.count(css(".diner"))
  expect served > 0 and tickets == List.filled_by(33 - served, i => "{served + i + 1}")
  wait(4s)
  expect tab.count(css(".diner")) == 33
  expect tab.is_visible("All 33 customers were served, in the order that they came.")
}

test "a cart that comes to rest just out from behind Jade is served, and so it is in the replay" {
  set_time_limit(120s)
  tab = open_muted()
  tab.set_frame_rate(10)
  wait(200ms)
  legs = [("down", 22), ("left", 12), ("up", 14), ("right", 16), ("down", 12), ("right", 15)]
  for (key, tenths) in legs { hold(tab, key, 100ms * tenths) }
  wait(1100ms)
  tab.key_down("up")
  wait(200ms)
  hold(tab, "right", 300ms)
  tab.key_up("up")

  // The clock is at 0:10.7, and this waits until 0:12.5.
  wait(1800ms)
  expect cart_position(tab) == vec2(4066.0, 4459.0)
  expect tab.is_visible("The line runs straight. Dumplings for everyone!")
  expect tab.count(css(".met")) == 3
  won = figures(tab)
  expect won[1] == "0:11.9"
  for _ in 0..4 {
    _ = customers_in_turn(tab, 33)
    wait(1s)
  }

  expect tab.is_visible("All 33 customers were served, in the order that they came.")
  tab.click("Watch the replay")
  expect tab.attribute("Replay time", "max") == "716"
  expect becomes_true(15s, () => tab.is_visible("And the line runs straight."))
  expect figures(tab) == won and tab.is_visible("Play the replay")
}

test "the help pauses the game, and a key that's let go behind it doesn't stick" {
  tab = open_tab("/")
  tab.key_down("left")
  wait(250ms)
  tab.click("How to play")
  tab.key_up("left")
  wait(1s)
  tab.click("Back to lunch")
  expect tab.is_visible("Paused") and figures(tab)[1] == "0:00.2"
  tab.click("Resume")
  wait(2s)
  expect cart_position(tab).x > -2000.0
}

test "the shortcuts do what the help says" {
  tab = open_tab("/")
  tab.press("p")
  expect not tab.is_visible("Paused")
  hold(tab, "left", 250ms)
  tab.press("p")
  expect tab.is_visible("Paused")
  tab.press("r")
  expect not tab.is_visible("Paused") and figures(tab)[1] == "0:00.0"
  tab.press("?")
  expect tab.is_visible("These cancel.")
}

test "muting is remembered" {
  tab = open_tab("/")
  tab.click("Mute")
  tab.reload()
  expect tab.is_visible("Unmute")
}

test "leaving the tab pauses the game, and lets go of the keys" {
  tab = open_tab("/")
  tab.key_down("left")
  wait(250ms)
  tab.hide()
  tab.show()
  tab.click("Resume")
  wait(2s)
  expect cart_position(tab).x > -2000.0
}

test "going to another page and coming Back pauses the lunch, and lets go of the key" {
  set_time_limit(120s)
  tab = open_lunch("Cloverleaf")
  tab.key_down("right")
  wait(500ms)
  left_at = cart_position(tab)
  leave_the_page(tab, () => tab.key_up("right"))
  wait(2s)
  expect figures(tab) == ["5", "0:00.5", "0"] and tab.is_visible("Paused")
  expect cart_position(tab) == left_at

  tab.press("p")
  wait(2s)
  stopped = cart_position(tab)
  wait(1s)
  expect cart_position(tab) == stopped and 0.0 < stopped.x - left_at.x < 1200.0
  expect figures(tab)[1] is "0:03.4" | "0:03.5"
}

test "random clicks and reloads break nothing" {
  set_time_limit(120s)
  tab = open_tab("/")
  tab.set_frame_rate(4)
  tab.run_random_steps(25)
}
