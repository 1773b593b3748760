import test_tabs { css, open_tab, wait }
import ./player { cart_position, drive_figure_eight, figures, hold, open_muted }

test "Backspace starts a lunch over, and its clock waits for a push" with test_tabs {
  tab = open_muted()
  tab.set_frame_rate(10)
  wait(200ms)
  tab.click(css("nav .title", text: "The Pretzel"))
  start = cart_position(tab)
  hold(tab, "up", 1s)
  expect figures(tab) == ["4", "0:01.0", "1"]
  tab.press("backspace")
  wait(1s)
  expect tab.texts(css(".receipt h2")) == ["The Pretzel"]
  expect figures(tab) == ["4", "0:00.0", "0"] and cart_position(tab) == start
  hold(tab, "left", 300ms)
  expect figures(tab)[1] == "0:00.3"
}

test "Backspace starts over from a replay too, even on its slider" with test_tabs {
  set_time_limit(120s)
  tab = open_muted()
  drive_figure_eight(tab)
  tab.click("Watch the replay")
  tab.press_in("Replay time", "backspace")
  expect tab.count(css(".replay")) == 0 and figures(tab) == ["2", "0:00.0", "0"]
}

test "the shortcuts do what the help says" with test_tabs {
  tab = open_tab("/")
  tab.press("p")
  expect not tab.is_visible("Paused")
  hold(tab, "left", 250ms)
  tab.press("p")
  expect tab.is_visible("Paused")
  tab.press("r")
  expect not tab.is_visible("Paused") and figures(tab)[1] == "0:00.0"
  tab.press("?")
  expect tab.is_visible("These cancel.")
}

test "the help lists each shortcut" with test_tabs {
  tab = open_muted()
  tab.press("?")
  expect tab.texts(css(".shortcuts dt")) == [
    "Fold a table, in a banquet",
    "Serve now, once a fold has freed the line",
    "Pause or resume",
    "Start this lunch over",
    "Start over, on any keyboard",
    "Show this help",
  ]
  expect tab.texts(css(".shortcuts dd")) == ["F", "N", "P", "R", "Backspace", "?"]
}

// What each keyboard types at the places of W, A, S and D. Those keys steer, whatever is on them.
table Layout | steering: Str {
  qwerty     | "w a s d"
  azerty     | "z q s d"
  dvorak     | ", a o e"
  colemak    | "w a r s"
  workman    | "d a s h"
}

test "on each keyboard, every command has a key that doesn't steer" {
  (layout, wanted) = (each(Layout.all), each(Action.all))
  taken = layout.steering.words().list() + ["up", "left", "down", "right"]
  expect all.any(command => command.id == wanted and not taken.has(command.keys))
}
