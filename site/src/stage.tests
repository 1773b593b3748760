import test_tabs { css, open_tab, wait }
import ./player {
  cart_position, customers_in_turn, drawn_line, figures, hold, open_muted, position_of,
  unwind_watching,
}

with test_tabs

test "customers are drawn along the line in ticket order, and off the tables" {
  tab = open_tab("/")
  hold(tab, "down", 1s)
  tables = ["Jade", "Chili"].map(name => position_of(tab, css(".table", text: name)))
  expect tables == [vec2(2700.0, 4000.0), vec2(-2700.0, 4000.0)]

  // Walking back from the cart, each customer is beside a corner that hasn't been passed yet.
  var corners = drawn_line(tab).reversed()
  expect corners[0] == cart_position(tab)
  for ticket in 1..=33 {
    place = position_of(tab, css(".customer", text: "{ticket}"))
    expect tables.all(table => (place - table).length() > 700.0)
    passed =
      corners.find_where(corner => (corner - place).length() < 310.0) else panic("out of line")
    corners.remove_range(0, passed)
  }

  expect corners.size < 5
}

test "customers are drawn in turn all through a lunch, in the street and while they're served" {
  set_time_limit(120s)
  tab = open_muted()
  unwind_watching(tab, () => { _ = customers_in_turn(tab, 33) })
  expect customers_in_turn(tab, 33).count(place => place.y == -680.0) > 10
  for _ in 0..40 {
    wait(100ms)
    _ = customers_in_turn(tab, 33)
  }

  expect tab.count(css(".diner")) == 33

  // The first two have carried their dumplings to different tables.
  expect (position_of(tab, css(".ribbon + .diner")) - vec2(-2700.0, 4000.0)).length() < 800.0
  expect (position_of(tab, css(".ribbon + .diner + .diner")) - vec2(2700.0, 4000.0)).length()
    < 800.0
}

test "after ten minutes the room is closed, until the lunch is started over" {
  set_time_limit(480s)
  tab = open_muted()
  tab.set_frame_rate(10)
  hold(tab, "left", 300ms)
  wait(599s)
  expect not tab.is_visible("Closed")
  wait(2s)
  expect tab.is_visible("Closed") and figures(tab)[1] == "10:00.0"
  expect tab.count(css(".diner")) == 0 and tab.stored(:local, "scores") is none
  tab.click("Start over")
  expect not tab.is_visible("Closed") and figures(tab)[1] == "0:00.0"
}

test "the tea cart and its line keep moving before the player has started" {
  tab = open_tab("/")
  before = position_of(tab, css(".tea-cart"))
  wait(1s)
  expect (position_of(tab, css(".tea-cart")) - before).length().is_near(1250.0, 50.0)
}
