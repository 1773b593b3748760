// What's in view, and how large, in windows of each size.
import test_tabs { css, role, wait }
import ./lunches { banquets, regulars }
import ./player { drive_figure_eight, figures, hold, is_inside, open_lunch, open_muted }
import ./viewports {
  Viewport, expect_in_view, laptop, open_at, phone_on_side, phones, ready_to_fold, resize,
  small_window, upright_phone,
}

with test_tabs

test "the room's picture has its set width in each layout" {
  set_time_limit(120s)
  tab = open_lunch("Wedding Feast")
  for (viewport, picture) in [
    (Viewport { width: 1920, height: 1080 }, 1376.0),
    (laptop, 925.0),
    (small_window, 781.0),
    (phone_on_side, 482.0),
    (Viewport { width: 640, height: 360 }, 376.0),
    (Viewport { width: 568, height: 320 }, 305.0),
    (upright_phone, 371.0),
    (Viewport { width: 375, height: 553 }, 277.0),
    (Viewport { width: 320, height: 568 }, 257.0),
  ] {
    resize(tab, viewport)
    expect tab.bounding_box(role(:img, "The dining room")).width.is_near(picture, 1.0)
  }
}

test "on a phone held either way, all that's needed to play a lunch is in view" {
  set_time_limit(120s)
  phone = each(phones)
  tab = open_muted()
  resize(tab, phone)
  tab.set_frame_rate(10)
  tab.click(css("nav .title", text: "Long Life Noodle"))
  expect_in_view(tab, phone)
  hold(tab, "right", 1s)
  expect figures(tab)[..2] == ["10", "0:01.0"]
  expect_in_view(tab, phone)
}

test "on a phone held either way, the room and its caption stay in view from a win to its replay's end" {
  set_time_limit(120s)
  phone = each(phones)
  tab = open_muted()
  drive_figure_eight(tab)
  resize(tab, phone)
  expect_in_view(tab, phone)
  tab.click("Watch the replay")
  for _ in 0..4 {
    expect_in_view(tab, phone)
    wait(2500ms)
  }

  expect tab.is_visible("And the line runs straight.") and figures(tab) == ["0", "0:10.2", "0"]
  expect_in_view(tab, phone)
}

// These are on both sides of each size at which the style sheets change the layout.
test "from the smallest phones up, a banquet's button is in view with the room" {
  set_time_limit(300s)
  (tab, _) = ready_to_fold(upright_phone)
  for key in ["f", "n"] {
    for width in [320, 359, 360, 500, 568, 659, 660, 700, 701, 900, 901, 1366] {
      for height in [320, 500, 501, 553, 640, 800] {
        if width < 568 and height < 553 { continue }
        viewport = Viewport { width, height }
        resize(tab, viewport)
        expect_in_view(tab, viewport)
      }
    }

    tab.press(key)
  }
}

test "at 1366x768 the whole menu is in view, whichever lunch is chosen, even on a touch screen" {
  set_time_limit(120s)
  tab = open_at(laptop, has_touch: each(false, true))

  // Saved times take up room in the rows.
  scores = (regulars + banquets).map(lunch => `"` + lunch.title + `":{"ticks":35999,"bumps":0}`)
  tab.store(:local, "scores", `{"best":{` + scores.join(",") + `}}`)
  expect tab.texts(css("nav small")) == List.filled(9, "9:59.9")

  window = laptop.box()
  for title in tab.texts(css("nav .title")) {
    tab.click(css("nav .title", text: title))
    rows = tab.bounding_boxes(css("nav button"))
    expect tab.texts(css(".receipt h2")) == [title] and rows.size == 11
    expect rows.all(row => is_inside(row, window) and row.height >= 24.0)
    expect is_inside(tab.bounding_box(css("main")), window)
  }
}

test "at 1366x768 the help's last button is in view" {
  tab = open_muted()
  resize(tab, laptop)
  tab.press("?")
  expect is_inside(tab.bounding_box("Back to lunch"), tab.bounding_box(css("dialog")))
}
