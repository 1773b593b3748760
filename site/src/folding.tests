// Folding a table, as a player does it.
import test_tabs { BrowserTab, css, role, wait }
import vectors { vec2 }
import ./player {
  baskets, beside_ginger, cart_position, customers_in_turn, drawn_line, drive_to, figures, hold,
  listed, open_lunch, position_of,
}

with test_tabs

fn standing(tab: BrowserTab) -> List<Text> { tab.texts(css(".table")) }

fn is_unfolded(tab: BrowserTab) -> Bool {
  standing(tab) == ["Jade", "Ginger", "Chili"]
    and listed(tab) == baskets
    and tab.is_visible("1 fold left")
    and tab.count(css(".folded")) == 0
}

test "F folds Ginger away, and everyone is served once the line has shuffled straight" {
  set_time_limit(120s)
  tab = beside_ginger()
  expect position_of(tab, css(".in-reach")) == vec2(0.0, 5200.0) and tab.is_enabled("Fold Ginger")
  (lay, stood) = (drawn_line(tab), customers_in_turn(tab, 91))
  tab.press("f")
  expect standing(tab) == ["Jade", "Chili"] and listed(tab) == "" and tab.is_visible("0 folds left")
  expect tab.count(css(".stripe")) == 2 and tab.count(css(".stripe.cloth-ginger, .in-reach")) == 0
  expect position_of(tab, css(".folded")) == vec2(0.0, 5200.0)
  expect drawn_line(tab) == lay and customers_in_turn(tab, 91) == stood

  for _ in 0..10 {
    wait(1s)
    _ = customers_in_turn(tab, 91)
    expect tab.count(css(".diner")) == 0 or drawn_line(tab).size == 2
  }

  expect drawn_line(tab).size == 2
  wait(5s)
  expect tab.is_visible("All 91 customers were served, in the order that they came.")
}

test "the Fold button folds Chili, F then does nothing beside Ginger, and starting over undoes it all" {
  set_time_limit(120s)
  tab = open_lunch("Nested Baskets")
  drive_to(tab, -3300.0, 4300.0)
  tab.click("Fold Chili")
  expect listed(tab) == "+Jade +Ginger -Jade"

  // The keys still steer, though the button that had the focus has gone.
  before = cart_position(tab)
  hold(tab, "up", 1s)
  expect cart_position(tab).y < before.y - 1000.0 and figures(tab)[2] == "0"

  drive_to(tab, -1100.0, 5200.0)
  expect tab.count(css(".in-reach")) == 0 and tab.is_disabled("Fold a table")
  tab.press("f")
  expect standing(tab) == ["Jade", "Ginger"] and listed(tab) == "+Jade +Ginger -Jade"
  tab.click("Start over")
  expect is_unfolded(tab)
}

test "F isn't kept for later, whether it's pressed before the first push, out of reach or held" {
  set_time_limit(120s)
  tab = open_lunch("Nested Baskets")
  tab.press("f")
  wait(500ms)
  expect figures(tab)[1] == "0:00.0" and tab.is_disabled("Fold a table")
  hold(tab, "right", 100ms)
  tab.key_down("f")
  drive_to(tab, -1100.0, 5200.0)
  tab.key_repeat("f")
  wait(200ms)
  expect is_unfolded(tab) and tab.is_enabled("Fold Ginger")
}

test "nothing folds while paused or behind the help, or once play carries on" {
  set_time_limit(120s)
  tab = beside_ginger()
  is_help = each(false, true)
  tab.press(if is_help { "?" } else { "p" })
  tab.press("f")
  if is_help { tab.press("escape") }
  expect tab.is_visible("Paused") and tab.is_disabled("Fold a table")
  tab.click("Resume")
  wait(200ms)
  expect is_unfolded(tab)
  tab.press("f")
  expect standing(tab) == ["Jade", "Chili"]
}

test "Figure Eight has no fold button, and F does nothing beside Chili" {
  set_time_limit(120s)
  tab = open_lunch("Figure Eight")
  drive_to(tab, -1700.0, 3200.0)
  tab.press("f")
  expect standing(tab) == ["Jade", "Chili"] and listed(tab) == "+Jade -Chili"
  expect tab.count(css(".banquet-bar, .in-reach")) == 0
}

test "the first banquet and the help explain folding" {
  tab = open_lunch("Nested Baskets")
  expect tab.has_text(css(".note"), "fold it away with F or the button")
  expect tab.is_visible(
    "Push the red cart up to a table, and you can fold it away with its windings."
  )
  tab.press("?")
  expect tab.has_text(css("dialog"), "In a banquet you may fold a table away.")
}
