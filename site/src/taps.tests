// What a tap or a click on Fold and on Serve now does.
import test_tabs { becomes_true, css, wait }
import ./player { beside_ginger, cart_position, figures, is_inside, listed, point_at }
import ./viewports {
  expect_in_view, phone_on_side, phones, ready_to_fold, resize, small_phones, small_window, spot_in,
  tap_at, touch_beside_ginger, upright_phone,
}

with test_tabs

test "on a phone held either way, a tap on Fold folds, pushes nothing and leaves all in view" {
  set_time_limit(120s)
  phone = each(phones)
  tab = touch_beside_ginger(phone)
  tab.finger_up()
  wait(1s)
  expect tab.texts(css(".caption .banquet-bar > *")) == ["1 fold left", "Fold Ginger"]
  expect tab.bounding_box("Fold Ginger").height >= 44.0
  expect_in_view(tab, phone)

  (place, room) = (cart_position(tab), tab.bounding_box(css(".stage")))
  tab.finger_down("Fold Ginger", 20.0, 20.0)
  wait(200ms)
  tab.finger_up()
  wait(300ms)
  expect tab.texts(css(".table")) == ["Jade", "Chili"] and listed(tab) == ""
  expect cart_position(tab) == place and tab.bounding_box(css(".stage")) == room
  expect_in_view(tab, phone)
  expect not tab.bounding_box(css(".notice")).overlaps(tab.bounding_box(css(".steamer")))

  expect becomes_true(10s, () => tab.is_visible("Watch the replay"))
  expect_in_view(tab, phone)
  tab.tap("Watch the replay")
  for _ in 0..3 {
    wait(1500ms)
    expect_in_view(tab, phone)
  }
}

test "a second finger can fold while the first one steers" {
  set_time_limit(120s)
  tab = touch_beside_ginger(upright_phone)
  tab.finger_down("Fold Ginger", 20.0, 20.0, finger: 2)
  tab.finger_up(finger: 2)
  expect tab.texts(css(".table")) == ["Jade", "Chili"] and tab.count(css(".tug")) == 1
}

test "on a phone held either way, a tap on Serve now wins, pushes nothing and leaves all in view" {
  set_time_limit(120s)
  phone = each(phones)
  tab = touch_beside_ginger(phone)
  tab.finger_up()
  wait(1s)
  tab.tap("Fold Ginger")
  wait(500ms)
  expect tab.texts(css(".banquet-bar > *")) == ["0 folds left", "Serve now"]
  expect_in_view(tab, phone)
  button = tab.bounding_box("Serve now")
  expect button.height >= 44.0 and is_inside(button, tab.bounding_box(css(".caption")))

  place = cart_position(tab)
  tab.finger_down("Serve now", 20.0, 20.0)
  wait(200ms)
  expect tab.count(css(".tug")) == 0
  tab.finger_up()
  expect tab.is_visible("The line runs straight. Dumplings for everyone!")
  wait(300ms)
  expect cart_position(tab) == place
  expect_in_view(tab, phone)

  // A tap that comes just after the win mustn't start the next lunch.
  expect not tab.bounding_box("Next lunch").overlaps(button)
}

test "Serve now takes a tap that comes just after the one on Fold, in the same place" {
  set_time_limit(120s)
  (tab, thumb) = ready_to_fold(each(phones))
  (gap, time) = each((100ms, "0:03.6"), (300ms, "0:03.8"), (400ms, "0:03.9"))
  tap_at(tab, thumb)
  expect tab.is_visible("Serve now") and figures(tab) == ["0", "0:03.5", "0"]
  wait(gap)
  tap_at(tab, thumb)
  expect tab.is_visible("Watch the replay") and figures(tab)[1] == time
}

test "in a small window, Serve now takes a click just after Fold's, even half of a double click" {
  set_time_limit(120s)
  tab = beside_ginger()
  resize(tab, small_window)
  expect figures(tab)[1] == "0:02.5"
  (gap, time) = each((300ms, "0:02.8"), (0ms, "0:02.5"))
  if gap == 0ms {
    tab.double_click("Fold Ginger")
  } else {
    tab.click("Fold Ginger")
    wait(gap)
    tab.click("Serve now")
  }

  expect tab.is_visible("Watch the replay") and figures(tab)[1] == time
}

test "one tap on Fold only folds, even if it's held for a second" {
  set_time_limit(120s)
  (tab, _) = ready_to_fold(each(phones))
  (held, time) = each((0s, "0:07.0"), (1s, "0:08.0"))
  tab.finger_down("Fold Ginger", 20.0, 20.0)
  wait(held)
  tab.finger_up()
  expect tab.is_visible("Serve now")
  wait(4s)
  expect tab.is_visible("Watch the replay") and figures(tab)[1] == time
}

test "while a mouse steers, one tap on Fold only folds, and the next one serves at once" {
  set_time_limit(120s)
  (tab, thumb) = ready_to_fold(phone_on_side)
  point_at(tab, cart_position(tab))
  tab.pointer_down()
  tap_at(tab, thumb)
  expect tab.is_visible("Serve now")
  tap_at(tab, thumb)
  expect tab.is_visible("Watch the replay")
}

test "a second finger can serve now while the first one steers, but doesn't just by folding" {
  set_time_limit(120s)
  tab = touch_beside_ginger(upright_phone)
  for button in ["Fold Ginger", "Serve now"] {
    expect not tab.is_visible("Next lunch")
    tab.finger_down(button, 20.0, 20.0, finger: 2)
    tab.finger_up(finger: 2)
  }

  expect tab.is_visible("The line runs straight. Dumplings for everyone!")
}

test "on a smaller phone, Nested Baskets is won by touch with no scrolling" {
  set_time_limit(120s)
  phone = each(small_phones)
  (tab, _) = ready_to_fold(phone)
  for button in ["Fold Ginger", "Serve now"] {
    expect_in_view(tab, phone)
    place = tab.bounding_box(button)
    expect place.height >= 44.0
    tap_at(tab, spot_in(place, 0.5, 0.5))
    wait(500ms)
  }

  expect tab.is_visible("Watch the replay")
  expect_in_view(tab, phone)
}
