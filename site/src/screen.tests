// On an upright phone the room is turned on its side, and the keys and the pointer turn with it.
import test_tabs { css, open_tab, role, wait }
import vectors { vec2 }
import ./player { cart_position, figures, hold, listed, open_lunch }
import ./viewports { Viewport, open_at, phone_on_side, resize, upright_phone }

with test_tabs

test "on a phone the longest tangle fits, and the cart follows a finger" {
  set_time_limit(120s)
  tab = open_at(Viewport { width: 360, height: 740 }, has_touch: true)
  tab.finger_down(role(:img, "The dining room"), 1300.0, 4000.0)
  wait(4s)
  tab.finger_up()
  expect (cart_position(tab) - vec2(-4000.0, 1300.0)).length() < 100.0
  tab.click(css("nav .title", text: "Long Life Noodle"))
  expect tab.bounding_box(css(".stage")).y >= 0.0
  expect not tab.overflows_horizontally(css("html"))
}

test "when the room is on its side, the left key pushes toward the door's wall" {
  tab = open_tab("/")
  resize(tab, upright_phone)
  hold(tab, "left", 300ms)
  expect cart_position(tab).x == -1300.0 and cart_position(tab).y < 1200.0
}

test "turning a phone in the middle of a lunch turns the keys with the room, and pauses nothing" {
  set_time_limit(120s)
  tab = open_lunch("Figure Eight")
  resize(tab, upright_phone)
  start = cart_position(tab)
  hold(tab, "down", 300ms)
  wait(2s)
  turned_at = cart_position(tab)
  expect turned_at.x < start.x and turned_at.y == start.y

  resize(tab, phone_on_side)
  hold(tab, "down", 300ms)
  wait(2s)
  expect cart_position(tab).x == turned_at.x and cart_position(tab).y > turned_at.y
  expect not tab.is_visible("Paused") and figures(tab)[1] == "0:04.6"
  expect listed(tab) == "+Jade -Chili"
}

test "the room is drawn where the pointer takes it to be, with the door at the top or the left" {
  set_time_limit(120s)

  // These are the cart's place as shares of the picture. On its side, the door is on the left, and
  // what was the left of the room is at the bottom.
  (viewport, across, down) = each(
    (Viewport { width: 1280, height: 800 }, 5420.0 / 13440.0, 2380.0 / 9300.0),
    (upright_phone, 2380.0 / 9300.0, 8020.0 / 13440.0),
  )
  tab = open_tab("/")
  resize(tab, viewport)
  (room, cart) = (tab.bounding_box(role(:img, "The dining room")), tab.bounding_box(css(".halo")))
  expect ((cart.x + cart.width / 2.0 - room.x) / room.width).is_near(across, 0.005)
  expect ((cart.y + cart.height / 2.0 - room.y) / room.height).is_near(down, 0.005)
}
