import test_tabs { BoundingBox, BrowserTab, becomes_true, css, open_tab, role, wait }
import vectors { vec2 }
import ./floor { Vector }
import ./lunches { banquets, regulars }
import ./player {
  beside_ginger, cart_position, drawn_line, drive_figure_eight, drive_to, figures, hold, is_inside,
  listed, open_at, open_lunch, open_muted, point_at, wait_for_cart,
}
import ./trail { Trail }

with test_tabs

test "on a phone the longest tangle fits, and the cart follows a finger" {
  set_time_limit(120s)
  tab = open_at(360, 740, has_touch: true)
  tab.finger_down(role(:img, "The dining room"), 1300.0, 4000.0)
  wait(4s)
  tab.finger_up()
  expect (cart_position(tab) - vec2(-4000.0, 1300.0)).length() < 100.0
  tab.click(css("nav .title", text: "Long Life Noodle"))
  expect tab.bounding_box(css(".stage")).y >= 0.0
  expect not tab.overflows_horizontally(css("html"))
}

test "when the room is on its side, the left key pushes toward the door's wall" {
  tab = open_tab("/")
  tab.resize(390, 800)
  hold(tab, "left", 300ms)
  expect cart_position(tab).x == -1300.0 and cart_position(tab).y < 1200.0
}

test "turning a phone in the middle of a lunch turns the keys with the room, and pauses nothing" {
  set_time_limit(120s)
  tab = open_lunch("Figure Eight")
  tab.resize(390, 800)
  start = cart_position(tab)
  hold(tab, "down", 300ms)
  wait(2s)
  turned_at = cart_position(tab)
  expect turned_at.x < start.x and turned_at.y == start.y

  tab.resize(844, 390)
  hold(tab, "down", 300ms)
  wait(2s)
  expect cart_position(tab).x == turned_at.x and cart_position(tab).y > turned_at.y
  expect not tab.is_visible("Paused") and figures(tab)[1] == "0:04.6"
  expect listed(tab) == "+Jade -Chili"
}

test "the room is drawn where the pointer takes it to be, with the door at the top or the left" {
  set_time_limit(120s)

  // These are the cart's place as shares of the picture. On its side, the door is on the left, and
  // what was the left of the room is at the bottom.
  (width, across, down) =
    each((1280, 5420.0 / 13440.0, 2380.0 / 9300.0), (390, 2380.0 / 9300.0, 8020.0 / 13440.0))
  tab = open_tab("/")
  tab.resize(width, 800)
  (room, cart) = (tab.bounding_box(role(:img, "The dining room")), tab.bounding_box(css(".halo")))
  expect ((cart.x + cart.width / 2.0 - room.x) / room.width).is_near(across, 0.005)
  expect ((cart.y + cart.height / 2.0 - room.y) / room.height).is_near(down, 0.005)
}

data Phone { width: Int, height: Int, least_room: F64, fits_caption: Bool = true }

const phones: List<Phone> = [
  Phone { width: 390, height: 800, least_room: 370.8 },
  Phone { width: 844, height: 390, least_room: 440.0 },
]

const small_phones: List<Phone> = [(640, 360), (568, 320), (375, 553), (320, 568)].map(
  ((width, height)) => Phone { width, height, least_room: 240.0, fits_caption: false }
)

const windows = (small_phones + phones).map(phone => (phone.width, phone.height))
  + [(800, 700), (940, 700), (1366, 768)]

// Fails the test unless the room, the list, the figures and the caption are all in view, and apart.
// Where the caption needn't fit, its buttons still must.
fn expect_in_view(tab: BrowserTab, phone: Phone) {
  window = BoundingBox { x: 0.0, y: 0.0, width: F64(phone.width), height: F64(phone.height) }
  caption = if phone.fits_caption { ".caption > *" } else { ".caption button" }
  parts = tab.bounding_boxes(css(".stage, .rail, .figures dt, .figures dd, {caption}"))
  expect parts.size >= 9
  for i, part in parts {
    expect is_inside(part, window) and not parts[..i].any(other => other.overlaps(part))
  }

  expect tab.bounding_box(role(:img, "The dining room")).width >= phone.least_room
  expect not tab.overflows_horizontally(css("html"))
}

test "on a phone held either way, all that's needed to play a lunch is in view" {
  set_time_limit(120s)
  phone = each(phones)
  tab = open_muted()
  tab.resize(phone.width, phone.height)
  tab.set_frame_rate(10)
  tab.click(css("nav .title", text: "Long Life Noodle"))
  expect_in_view(tab, phone)
  hold(tab, "right", 1s)
  expect figures(tab)[..2] == ["10", "0:01.0"]
  expect_in_view(tab, phone)
}

test "on a phone held either way, it's all in view after a win and all through the replay" {
  set_time_limit(120s)
  phone = each(phones)
  tab = open_muted()
  drive_figure_eight(tab)
  tab.resize(phone.width, phone.height)
  expect_in_view(tab, phone)
  tab.click("Watch the replay")
  for _ in 0..4 {
    expect_in_view(tab, phone)
    wait(2500ms)
  }

  expect tab.is_visible("And the line runs straight.") and figures(tab) == ["0", "0:10.2", "0"]
  expect_in_view(tab, phone)
}

// Opens Nested Baskets by touch, and holds a finger on Ginger's left until the cart is there.
fn touch_beside_ginger(phone: Phone) -> BrowserTab {
  tab = open_at(phone.width, phone.height, has_touch: true)
  tab.tap(css("nav .title", text: "Nested Baskets"))
  expect_in_view(tab, phone)
  place = vec2(-1050.0, 5200.0)
  finger = if phone.width < phone.height { vec2(place.y, -place.x) } else { place }
  tab.finger_down(role(:img, "The dining room"), finger.x, finger.y)
  wait_for_cart(tab, place)
  tab
}

test "on a phone held either way, the fold button is in view, and a tap on it pushes nothing" {
  set_time_limit(120s)
  phone = each(phones)
  tab = touch_beside_ginger(phone)
  tab.finger_up()
  wait(1s)
  expect tab.texts(css(".caption .banquet-bar > *")) == ["1 fold left", "Fold Ginger"]
  expect tab.bounding_box("Fold Ginger").height >= 44.0
  expect_in_view(tab, phone)

  (place, room) = (cart_position(tab), tab.bounding_box(css(".stage")))
  tab.finger_down("Fold Ginger", 20.0, 20.0)
  wait(200ms)
  tab.finger_up()
  wait(300ms)
  expect tab.texts(css(".table")) == ["Jade", "Chili"] and listed(tab) == ""
  expect cart_position(tab) == place and tab.bounding_box(css(".stage")) == room
  expect_in_view(tab, phone)
  expect not tab.bounding_box(css(".notice")).overlaps(tab.bounding_box(css(".steamer")))

  expect becomes_true(10s, () => tab.is_visible("Watch the replay"))
  expect_in_view(tab, phone)
  tab.tap("Watch the replay")
  for _ in 0..3 {
    wait(1500ms)
    expect_in_view(tab, phone)
  }
}

test "a second finger can fold while the first one steers" {
  set_time_limit(120s)
  tab = touch_beside_ginger(phones[0])
  tab.finger_down("Fold Ginger", 20.0, 20.0, finger: 2)
  tab.finger_up(finger: 2)
  expect tab.texts(css(".table")) == ["Jade", "Chili"] and tab.count(css(".tug")) == 1
}

test "on a phone held either way, Serve now is in view, and a tap on it wins and pushes nothing" {
  set_time_limit(120s)
  phone = each(phones)
  tab = touch_beside_ginger(phone)
  tab.finger_up()
  wait(1s)
  tab.tap("Fold Ginger")
  wait(500ms)
  expect tab.texts(css(".banquet-bar > *")) == ["0 folds left", "Serve now"]
  expect_in_view(tab, phone)
  button = tab.bounding_box("Serve now")
  expect button.height >= 44.0 and is_inside(button, tab.bounding_box(css(".caption")))

  place = cart_position(tab)
  tab.finger_down("Serve now", 20.0, 20.0)
  wait(200ms)
  expect tab.count(css(".tug")) == 0
  tab.finger_up()
  expect tab.is_visible("The line runs straight. Dumplings for everyone!")
  wait(300ms)
  expect cart_position(tab) == place
  expect_in_view(tab, phone)

  // A tap that comes just after the win mustn't start the next lunch.
  expect not tab.bounding_box("Next lunch").overlaps(button)
}

// The place that's this share of the way across a box, and down it.
fn spot_in(box: BoundingBox, across: F64, down: F64) -> Vector {
  vec2(box.x + box.width * across, box.y + box.height * down)
}

// Taps whatever is at this place in the window.
fn tap_at(tab: BrowserTab, spot: Vector) {
  page = tab.bounding_box(css("main"))
  tab.finger_down(css("main"), spot.x - page.x, spot.y - page.y)
  tab.finger_up()
}

// Stops beside Ginger, and says where the middle of its Fold button is.
fn ready_to_fold(phone: Phone) -> (BrowserTab, Vector) {
  tab = touch_beside_ginger(phone)
  tab.finger_up()
  wait(1s)
  (tab, spot_in(tab.bounding_box("Fold Ginger"), 0.5, 0.5))
}

test "Serve now takes a tap that comes just after the one on Fold, in the same place" {
  set_time_limit(120s)
  (tab, thumb) = ready_to_fold(each(phones))
  (gap, time) = each((100ms, "0:03.6"), (300ms, "0:03.8"), (400ms, "0:03.9"))
  tap_at(tab, thumb)
  expect tab.is_visible("Serve now") and figures(tab) == ["0", "0:03.5", "0"]
  wait(gap)
  tap_at(tab, thumb)
  expect tab.is_visible("Watch the replay") and figures(tab)[1] == time
}

test "in a small window it takes a mouse's click likewise, even the second half of a double click" {
  set_time_limit(120s)
  tab = beside_ginger()
  tab.resize(800, 700)
  expect figures(tab)[1] == "0:02.5"
  (gap, time) = each((300ms, "0:02.8"), (0ms, "0:02.5"))
  if gap == 0ms {
    tab.double_click("Fold Ginger")
  } else {
    tab.click("Fold Ginger")
    wait(gap)
    tab.click("Serve now")
  }

  expect tab.is_visible("Watch the replay") and figures(tab)[1] == time
}

test "one tap on Fold only folds, even if it's held for a second" {
  set_time_limit(120s)
  (tab, _) = ready_to_fold(each(phones))
  (held, time) = each((0s, "0:07.0"), (1s, "0:08.0"))
  tab.finger_down("Fold Ginger", 20.0, 20.0)
  wait(held)
  tab.finger_up()
  expect tab.is_visible("Serve now")
  wait(4s)
  expect tab.is_visible("Watch the replay") and figures(tab)[1] == time
}

test "one tap only folds while a mouse steers too, and the next one serves at once" {
  set_time_limit(120s)
  (tab, thumb) = ready_to_fold(phones[1])
  point_at(tab, cart_position(tab))
  tab.pointer_down()
  tap_at(tab, thumb)
  expect tab.is_visible("Serve now")
  tap_at(tab, thumb)
  expect tab.is_visible("Watch the replay")
}

test "a second finger can serve now while the first one steers, but doesn't just by folding" {
  set_time_limit(120s)
  tab = touch_beside_ginger(phones[0])
  for button in ["Fold Ginger", "Serve now"] {
    expect not tab.is_visible("Next lunch")
    tab.finger_down(button, 20.0, 20.0, finger: 2)
    tab.finger_up(finger: 2)
  }

  expect tab.is_visible("The line runs straight. Dumplings for everyone!")
}

test "on a smaller phone, Nested Baskets is won by touch with no scrolling" {
  set_time_limit(120s)
  phone = each(small_phones)
  (tab, _) = ready_to_fold(phone)
  for button in ["Fold Ginger", "Serve now"] {
    expect_in_view(tab, phone)
    place = tab.bounding_box(button)
    expect place.height >= 44.0
    tap_at(tab, spot_in(place, 0.5, 0.5))
    wait(500ms)
  }

  expect tab.is_visible("Watch the replay")
  expect_in_view(tab, phone)
}

// These are on both sides of each size at which the style sheets change the layout.
test "from the smallest phones up, a banquet's button is in view with the room" {
  set_time_limit(300s)
  (tab, _) = ready_to_fold(phones[0])
  for key in ["f", "n"] {
    for width in [320, 359, 360, 500, 568, 659, 660, 700, 701, 900, 901, 1366] {
      for height in [320, 500, 501, 553, 640, 800] {
        if width < 568 and height < 553 { continue }
        tab.resize(width, height)
        expect_in_view(tab, Phone { width, height, least_room: 240.0, fits_caption: false })
      }
    }

    tab.press(key)
  }
}

test "a slow second tap on Watch the replay keeps the lunch, and Next lunch is beside that place" {
  set_time_limit(120s)
  phone = each(phones)
  (tab, thumb) = ready_to_fold(phone)
  for _ in 0..2 {
    tap_at(tab, thumb)
    wait(300ms)
  }

  wait(1s)
  watch = tab.bounding_box("Watch the replay")
  for _ in 0..2 {
    tap_at(tab, spot_in(watch, 0.75, 0.25))
    wait(600ms)
  }

  expect tab.texts(css(".receipt h2")) == ["Nested Baskets"] and tab.count(css(".replay")) == 1
  expect_in_view(tab, phone)
  expect not tab.bounding_box("Next lunch").overlaps(watch)
  tab.tap("Next lunch")
  expect tab.texts(css(".receipt h2")) == ["Lotus Wrap"]
}

fn caption_buttons(tab: BrowserTab) -> List<BoundingBox> {
  tab.bounding_boxes(css(".caption button"))
}

// From a win, through its replay and back, this fails the test if Next lunch is ever on a place in
// the window where another of the caption's buttons has stood. Nor may it be within 16 pixels of
// one, since a browser gives a tap that only just misses to the nearest button.
fn expect_next_lunch_apart(tab: BrowserTab, take stood: List<BoundingBox>) {
  for step in ["Watch the replay", "", "", "Close the replay", ""] {
    if tab.is_visible("Watch the replay") { stood.push(tab.bounding_box("Watch the replay")) }
    BoundingBox { x, y, width, height } = tab.bounding_box("Next lunch")
    near = BoundingBox { x: x - 16.0, y: y - 16.0, width: width + 32.0, height: height + 32.0 }
    expect not stood.any(place => place.overlaps(near))
    if step == "" { wait(1500ms) } else { tab.click(step) }
  }
}

test "in any window, Next lunch is never where Fold, Serve now or Watch the replay has stood" {
  set_time_limit(300s)
  (width, height) = each(windows)
  tab = beside_ginger()
  tab.resize(width, height)
  var stood = List<BoundingBox>()
  for key in ["f", "n"] {
    stood.extend(caption_buttons(tab))
    tab.press(key)
  }

  expect_next_lunch_apart(tab, stood)
}

test "in any window, the page stays put when the replay opens, so a second tap can't lose it" {
  set_time_limit(300s)
  tab = beside_ginger()
  tab.press("f")
  tab.press("n")
  for (width, height) in windows {
    tab.resize(width, height)
    (room, watch) = (tab.bounding_box(css(".stage")), tab.bounding_box("Watch the replay"))
    for _ in 0..2 {
      wait(600ms)
      tap_at(tab, spot_in(watch, 0.9, 0.9))
    }

    expect tab.count(css(".replay")) == 1 and tab.bounding_box(css(".stage")) == room
    tab.click("Close the replay")
    tab.scroll_by(css(".caption"), 0.0, -2000.0)
  }
}

test "in a lunch with no folds too, Next lunch is never where Watch the replay has stood" {
  set_time_limit(300s)
  tab = open_muted()
  drive_figure_eight(tab)
  for (width, height) in windows {
    tab.resize(width, height)
    expect_next_lunch_apart(tab, [])
  }
}

test "with a fold still left, both buttons are in view, and a late tap on Serve now keeps the lunch" {
  set_time_limit(300s)
  tab = open_lunch("Wedding Feast")
  drive_to(tab, -4200.0, 5500.0)
  tab.press("f")

  // The other six windings are undone by leading the cart back along the line.
  tab.pointer_down()
  for _ in 0..400 {
    if tab.is_visible("Serve now") { break }
    point_at(tab, Trail(drawn_line(tab).reversed()).pose_at(1100.0).position)
    wait(if figures(tab)[0] is "0" | "1" { 100ms } else { 300ms })
  }

  tab.pointer_up()
  var stood = List<BoundingBox>()
  for phone in phones + small_phones {
    tab.resize(phone.width, phone.height)
    expect_in_view(tab, phone)
    expect caption_buttons(tab).all(button => button.height >= 44.0)
    parts = tab.bounding_boxes(css(".banquet-bar > *"))
    expect parts.size == 3 and tab.is_visible("1 fold left") and tab.is_visible("Serve now")
    expect parts.all(part => is_inside(part, tab.bounding_box(css(".caption"))))
    stood.push(tab.bounding_box("Serve now"))
  }

  var all_stood = List<List<BoundingBox>>()
  for (width, height) in windows {
    tab.resize(width, height)
    all_stood.push(caption_buttons(tab))
  }

  expect becomes_true(10s, () => tab.is_visible("Next lunch"))
  for i, phone in phones + small_phones {
    tab.resize(phone.width, phone.height)
    expect not tab.bounding_box("Next lunch").overlaps(stood[i])
    for across in [0.98, 0.5, 0.02] {
      tap_at(tab, spot_in(stood[i], across, 0.5))
      wait(600ms)
      expect tab.texts(css(".receipt h2")) == ["Wedding Feast"] and tab.is_visible("Next lunch")
      if tab.is_visible("Close the replay") { tab.click("Close the replay") }
    }
  }

  for i, (width, height) in windows {
    tab.resize(width, height)
    expect_next_lunch_apart(tab, all_stood[i])
  }
}

test "at 1366x768 the whole menu is in view, whichever lunch is chosen, even on a touch screen" {
  set_time_limit(120s)
  tab = open_at(1366, 768, has_touch: each(false, true))

  // Saved times take up room in the rows.
  scores = (regulars + banquets).map(lunch => `"` + lunch.title + `":{"ticks":35999,"bumps":0}`)
  tab.store(:local, "scores", `{"best":{` + scores.join(",") + `}}`)
  expect tab.texts(css("nav small")) == List.filled(9, "9:59.9")

  window = BoundingBox { x: 0.0, y: 0.0, width: 1366.0, height: 768.0 }
  for title in tab.texts(css("nav .title")) {
    tab.click(css("nav .title", text: title))
    rows = tab.bounding_boxes(css("nav button"))
    expect tab.texts(css(".receipt h2")) == [title] and rows.size == 11
    expect rows.all(row => is_inside(row, window) and row.height >= 24.0)
    expect is_inside(tab.bounding_box(css("main")), window)
  }
}

test "at 1366x768 the help's last button is in view" {
  tab = open_muted()
  tab.resize(1366, 768)
  tab.press("?")
  expect is_inside(tab.bounding_box("Back to lunch"), tab.bounding_box(css("dialog")))
}
