// What stops a lunch or a replay, and what carries it on.
import test_tabs { role, wait }
import ./player { figures, hold, open_lunch }

with test_tabs

test "a right click on the floor leaves a lunch paused, and a left click carries on" {
  set_time_limit(120s)
  tab = open_lunch("Figure Eight")
  hold(tab, "left", 500ms)
  tab.press("p")
  tab.right_click(role(:img, "The dining room"))
  wait(1s)
  expect tab.is_visible("Paused") and figures(tab)[1] == "0:00.5"
  tab.click(role(:img, "The dining room"))
  wait(1s)
  expect not tab.is_visible("Paused") and figures(tab)[1] == "0:01.5"
}
