// A lunch from the first picture to the last dumpling. Each other subject has its own file.
import test_tabs { becomes_true, css, open_tab, wait }
import vectors { vec2 }
import ./player {
  cart_position, customers_in_turn, drawn_line, drive_to, figures, hold, listed, open_lunch,
  open_muted, point_at, unwind,
}

with test_tabs

test "the first lunch is drawn with its tables, its customers and the tea line" {
  tab = open_tab("/")
  expect tab.texts(css(".table")) == ["Jade", "Chili"]
  expect tab.texts(css(".customer")).reversed() == List.filled_by(33, i => "{i + 1}")
  expect tab.count(css(".drinker")) == 5
  expect tab.count(css(".arrows")) == 1 and tab.count(css(".cloth-chili .arrows.clockwise")) == 1
}

test "the clock starts at the first push, and a wall is a bump" {
  set_time_limit(120s)
  tab = open_tab("/")
  wait(1s)
  expect figures(tab) == ["2", "0:00.0", "0"]
  hold(tab, "up", 1050ms)
  expect figures(tab) == ["2", "0:01.0", "1"]
}

test "once the line is unwound it's drawn straight, and everyone is served" {
  set_time_limit(120s)
  tab = open_muted()
  unwind(tab)
  expect drawn_line(tab) == [vec2(0.0, 0.0), cart_position(tab)]
  expect figures(tab)[0] == "0" and tab.count(css(".rail li")) == 0
  wait(1s)
  tickets = tab.texts(css(".customer")).reversed()
  served = tab.count(css(".diner"))
  expect served > 0 and tickets == List.filled_by(33 - served, i => "{served + i + 1}")
  wait(4s)
  expect tab.count(css(".diner")) == 33
  expect tab.is_visible("All 33 customers were served, in the order that they came.")
}

test "the route that README.md gives wins the first lunch, wherever the tea line has got to" {
  set_time_limit(180s)
  tab = open_lunch("Figure Eight")
  wait(each(0s, 9s))
  for (x, y) in [(-1200.0, 5500.0), (-4200.0, 5500.0), (-4200.0, 2500.0)] { drive_to(tab, x, y) }
  expect listed(tab) == "+Jade"
  for (x, y) in [(-1200.0, 2500.0), (-1200.0, 5500.0), (4200.0, 5500.0)] { drive_to(tab, x, y) }
  point_at(tab, vec2(4200.0, 2500.0))
  tab.pointer_down()
  expect becomes_true(10s, () => tab.is_visible("Watch the replay"))
}

test "a cart that comes to rest just out from behind Jade is served, and so it is in the replay" {
  set_time_limit(120s)
  tab = open_muted()
  tab.set_frame_rate(10)
  wait(200ms)
  legs = [("down", 22), ("left", 12), ("up", 14), ("right", 16), ("down", 12), ("right", 15)]
  for (key, tenths) in legs { hold(tab, key, 100ms * tenths) }
  wait(1100ms)
  tab.key_down("up")
  wait(200ms)
  hold(tab, "right", 300ms)
  tab.key_up("up")

  // The clock is at 0:10.7, and this waits until 0:12.5.
  wait(1800ms)
  expect cart_position(tab) == vec2(4066.0, 4459.0)
  expect tab.is_visible("The line runs straight. Dumplings for everyone!")
  expect tab.count(css(".met")) == 3
  won = figures(tab)
  expect won[1] == "0:11.9"
  for _ in 0..4 {
    _ = customers_in_turn(tab, 33)
    wait(1s)
  }

  expect tab.is_visible("All 33 customers were served, in the order that they came.")
  tab.click("Watch the replay")
  expect tab.attribute("Replay time", "max") == "716"
  expect becomes_true(15s, () => tab.is_visible("And the line runs straight."))
  expect figures(tab) == won and tab.is_visible("Play the replay")
}

test "random clicks and reloads break nothing" {
  set_time_limit(120s)
  tab = open_tab("/")
  tab.set_frame_rate(4)
  tab.run_random_steps(25)
}
