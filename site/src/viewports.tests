// The sizes of window that page tests try, and how they look and tap in one.
import test_tabs { BoundingBox, BrowserTab, css, open_blank_tab, role, wait }
import vectors { vec2 }
import ./floor { Vector }
import ./player { is_inside, wait_for_cart }

// The picture of the room has to be at least `least_room` wide here.
pub data Viewport { width: Int, height: Int, least_room: F64 = 240.0, fits_caption: Bool = false }

pub const upright_phone = Viewport {
  width: 390,
  height: 800,
  least_room: 370.8,
  fits_caption: true,
}

pub const phone_on_side = Viewport {
  width: 844,
  height: 390,
  least_room: 440.0,
  fits_caption: true,
}

pub const phones: List<Viewport> = [upright_phone, phone_on_side]

pub const small_phones: List<Viewport> = [
  Viewport { width: 640, height: 360 },
  Viewport { width: 568, height: 320 },
  Viewport { width: 375, height: 553 },
  Viewport { width: 320, height: 568 },
]

pub const small_window = Viewport { width: 800, height: 700 }
pub const narrow_desktop = Viewport { width: 940, height: 700 }
pub const laptop = Viewport { width: 1366, height: 768 }

pub const all_viewports = small_phones + phones + [small_window, narrow_desktop, laptop]

pub fn Viewport.box(self) -> BoundingBox {
  BoundingBox { x: 0.0, y: 0.0, width: F64(@width), height: F64(@height) }
}

pub fn resize(tab: BrowserTab, viewport: Viewport) { tab.resize(viewport.width, viewport.height) }

// A page only learns of a touch screen as it loads.
pub fn open_at(viewport: Viewport, has_touch: Bool = false) -> BrowserTab {
  tab = open_blank_tab()
  if has_touch { tab.add_touch_screen() }
  resize(tab, viewport)
  tab.visit("/")
  tab.set_frame_rate(10)
  tab
}

// Fails the test unless the room, the list, the figures and the caption are all in view, and apart.
// Where the caption needn't fit, its buttons still must.
pub fn expect_in_view(tab: BrowserTab, viewport: Viewport) {
  caption = if viewport.fits_caption { ".caption > *" } else { ".caption button" }
  parts = tab.bounding_boxes(css(".stage, .rail, .figures dt, .figures dd, {caption}"))
  expect parts.size >= 9
  for i, part in parts {
    expect is_inside(part, viewport.box()) and not parts[..i].any(other => other.overlaps(part))
  }

  expect tab.bounding_box(role(:img, "The dining room")).width >= viewport.least_room
  expect not tab.overflows_horizontally(css("html"))
}

// Opens Nested Baskets by touch, and holds a finger on Ginger's left until the cart is there.
pub fn touch_beside_ginger(phone: Viewport) -> BrowserTab {
  tab = open_at(phone, has_touch: true)
  tab.tap(css("nav .title", text: "Nested Baskets"))
  expect_in_view(tab, phone)
  place = vec2(-1050.0, 5200.0)
  finger = if phone.width < phone.height { vec2(place.y, -place.x) } else { place }
  tab.finger_down(role(:img, "The dining room"), finger.x, finger.y)
  wait_for_cart(tab, place)
  tab
}

// Stops beside Ginger, and says where the middle of its Fold button is.
pub fn ready_to_fold(phone: Viewport) -> (BrowserTab, Vector) {
  tab = touch_beside_ginger(phone)
  tab.finger_up()
  wait(1s)
  (tab, spot_in(tab.bounding_box("Fold Ginger"), 0.5, 0.5))
}

// The place that's this share of the way across a box, and down it.
pub fn spot_in(box: BoundingBox, across: F64, down: F64) -> Vector {
  vec2(box.x + box.width * across, box.y + box.height * down)
}

// Taps whatever is at this place in the window.
pub fn tap_at(tab: BrowserTab, spot: Vector) {
  page = tab.bounding_box(css("main"))
  tab.finger_down(css("main"), spot.x - page.x, spot.y - page.y)
  tab.finger_up()
}
