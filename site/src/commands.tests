import test_tabs { css, wait }
import ./player { cart_position, figures, hold, open_muted }

test "Backspace starts a lunch over, and its clock waits for a push" with test_tabs {
  tab = open_muted()
  tab.set_frame_rate(10)
  wait(200ms)
  tab.click(css("nav .title", text: "The Pretzel"))
  start = cart_position(tab)
  hold(tab, "up", 1s)
  expect figures(tab) == ["4", "0:01.0", "1"]
  tab.press("backspace")
  wait(1s)
  expect tab.texts(css(".receipt h2")) == ["The Pretzel"]
  expect figures(tab) == ["4", "0:00.0", "0"] and cart_position(tab) == start
  hold(tab, "left", 300ms)
  expect figures(tab)[1] == "0:00.3"
}
