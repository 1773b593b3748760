// Skipping the shuffle after a fold, as a player does it.
import test_tabs { BrowserTab, becomes_true, css, wait }
import vectors { vec2 }
import ./player {
  baskets, beside_ginger, cart_position, customers_in_turn, drawn_line, drive_to, figures, listed,
  open_lunch, open_muted, unwind_watching,
}

with test_tabs

fn is_won(tab: BrowserTab) -> Bool { tab.is_visible("Next lunch") }

// This also finds a button that's behind the help.
fn is_offered(tab: BrowserTab) -> Bool { tab.texts(css("button")).has("Serve now") }

// Fails the test unless there's no button, and N leaves the lunch just as it was.
fn expect_refused(tab: BrowserTab) {
  expect not is_offered(tab)
  parts = css(".room, .caption, aside")
  before = (tab.texts(parts), drawn_line(tab))
  tab.press("n")
  expect (tab.texts(parts), drawn_line(tab)) == before
}

test "N serves Nested Baskets half a second after the fold, and that time is saved" {
  set_time_limit(120s)
  tab = beside_ginger()
  tab.store(:local, "scores", `{"best":{"Figure Eight":{"ticks":466,"bumps":1}}}`)
  expect_refused(tab)
  tab.press("f")
  expect is_offered(tab) and figures(tab) == ["0", "0:02.5", "0"]
  wait(500ms)
  expect not is_won(tab)
  tab.press("n")
  expect tab.is_visible("The line runs straight. Dumplings for everyone!")
  expect drawn_line(tab) == [vec2(0.0, 0.0), cart_position(tab)] and tab.count(css(".met")) == 3
  expect_refused(tab)

  for _ in 0..12 {
    _ = customers_in_turn(tab, 91)
    wait(1s)
  }

  expect tab.is_visible("All 91 customers were served, in the order that they came.")
  expect tab.count(css(".diner")) == 91 and figures(tab) == ["0", "0:03.0", "0"]
  tab.reload()
  expect tab.texts(css("nav button:has(small)")) == ["Figure Eight 0:07.7", "Nested Baskets 0:03.0"]
  expect tab.count(css("nav .earned")) == 2 + 3
}

test "a player who doesn't press Serve now wins on the same tick as before it existed" {
  set_time_limit(120s)
  tab = beside_ginger()

  // This press is too early, and isn't kept.
  tab.press("n")
  tab.press("f")
  wait(3s)
  expect is_offered(tab) and not is_won(tab)
  wait(1s)
  expect_refused(tab)
  tab.click("Watch the replay")
  expect tab.attribute("Replay time", "max") == "365"
}

test "in Wedding Feast, Serve now comes with the second fold, and a click wins at that moment" {
  set_time_limit(120s)
  tab = open_lunch("Wedding Feast")
  drive_to(tab, -4200.0, 3500.0)
  tab.press("f")
  expect figures(tab)[0] == "9"
  expect_refused(tab)
  drive_to(tab, -1100.0, 3100.0)
  tab.press("f")
  expect is_offered(tab)
  wait(1s)
  expect drawn_line(tab).size > 2 and not is_won(tab)
  at_the_click = figures(tab)
  tab.click("Serve now")
  expect is_won(tab) and drawn_line(tab).size == 2 and tab.is_focused("Watch the replay")
  wait(1s)
  expect figures(tab) == at_the_click and tab.texts(css("nav small")) == [at_the_click[1]]
}

test "N does nothing while paused or behind the help, and isn't kept for when play carries on" {
  set_time_limit(120s)
  tab = beside_ginger()
  is_help = each(false, true)
  tab.press("f")
  tab.press(if is_help { "?" } else { "p" })
  lay = drawn_line(tab)
  expect_refused(tab)
  if is_help { tab.press("escape") }
  tab.click("Resume")
  wait(500ms)
  expect is_offered(tab) and not is_won(tab) and drawn_line(tab) != lay

  tab.click("Start over")
  expect listed(tab) == baskets
  expect_refused(tab)
}

test "an N that's held down through the fold doesn't serve" {
  set_time_limit(120s)
  tab = beside_ginger()
  tab.key_down("n")
  tab.press("f")
  tab.key_repeat("n")
  wait(200ms)
  expect is_offered(tab) and not is_won(tab)
}

test "Serve now waits while the cart is behind a table, and the caption says what to do" {
  set_time_limit(120s)
  tab = beside_ginger()
  tab.press("f")
  drive_to(tab, -4500.0, 4200.0)
  expect becomes_true(
    3s,
    () => tab.is_visible("No windings left! Move to where the door can see the cart."),
  )
  expect_refused(tab)
}

test "Figure Eight never offers Serve now, and N does nothing from start to finish" {
  set_time_limit(120s)
  tab = open_muted()
  unwind_watching(tab, () => expect_refused(tab))
  expect is_won(tab)
}
