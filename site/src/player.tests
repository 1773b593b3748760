// The eyes and hands that page tests play with.
import test_tabs { BoundingBox, BrowserTab, becomes_true, css, open_tab, role, wait }
import vectors { vec2 }
import ./floor { Vector }
import ./helpers { distances_along, way_outside }
import ./trail { Trail }

// Sound moves a test to Chromium, where a whole lunch takes a minute.
pub fn open_muted() -> BrowserTab {
  tab = open_tab("/")
  tab.click("Mute")
  tab
}

pub fn figures(tab: BrowserTab) -> List<Text> { tab.texts(css(".figures dd")) }

pub fn numbers_in(text: Str) -> List<F64> {
  text.words().list().filter_map(word => word.to_float())
}

fn read_pair(text: Str) -> Vector {
  [x, y] = numbers_in(text) else panic("that isn't a pair")
  vec2(x, y)
}

// A transform begins "translate(X Y)".
pub fn position_of(tab: BrowserTab, target: Str) -> Vector {
  transform = tab.attribute(target, "transform") else panic("there's no transform")
  read_pair(transform.cut(')').0.replace("translate(", ""))
}

// Where a point that's drawn inside an element ends up, once its transform has been applied.
pub fn seen_through(tab: BrowserTab, target: Str, point: Vector) -> Vector {
  transform = tab.attribute(target, "transform") else panic("there's no transform")
  var place = point
  for step in transform.split(')').list().reversed() {
    (name, some(numbers)) = step.cut('(') else continue
    place = match (name.trim(), numbers_in(numbers)) {
      ("translate", [x, y]) => place + vec2(x, y)
      ("scale", [x, y]) => vec2(place.x * x, place.y * y)
      ("rotate", [degrees]) =>
        place.rotate(vec2(degrees.to_radians().cos(), degrees.to_radians().sin()))
      else => panic("that transform isn't known")
    }
  }

  place
}

// This allows half a pixel for rounding.
pub fn is_inside(inner: BoundingBox, outer: BoundingBox) -> Bool {
  inner.x > outer.x - 0.5
    and inner.y > outer.y - 0.5
    and inner.x + inner.width < outer.x + outer.width + 0.5
    and inner.y + inner.height < outer.y + outer.height + 0.5
}

pub fn cart_position(tab: BrowserTab) -> Vector { position_of(tab, css(".cart")) }

pub fn hold(tab: BrowserTab, key: Str, time: Duration) {
  tab.key_down(key)
  wait(time)
  tab.key_up(key)
}

pub fn point_at(tab: BrowserTab, place: Vector) {
  tab.point_at(role(:img, "The dining room"), place.x, place.y)
}

pub fn touch(tab: BrowserTab, place: Vector, finger: Int = 1) {
  tab.finger_down(role(:img, "The dining room"), place.x, place.y, finger: finger)
}

// Goes to another page, does something there, and comes Back to the page as the browser kept it.
pub fn leave_the_page(tab: BrowserTab, meanwhile: fn()) {
  // The simulated browser would load the page afresh, and a measurement moves the test to Chromium.
  _ = tab.bounding_box(css("main"))
  tab.visit("/?elsewhere")
  meanwhile()
  tab.back()
}

pub fn open_lunch(title: Str) -> BrowserTab {
  tab = open_muted()
  tab.set_frame_rate(10)
  tab.click(css("nav .title", text: title))
  wait(200ms)
  tab
}

// Holds the pointer on a place until the cart has all but stopped there. The door has to be at the
// top, as on a desktop.
pub fn drive_to(tab: BrowserTab, x: F64, y: F64) {
  point_at(tab, vec2(x, y))
  tab.pointer_down()
  wait_for_cart(tab, vec2(x, y))
  tab.pointer_up()
}

// The cart may have to wait for the tea line to go by.
pub fn wait_for_cart(tab: BrowserTab, place: Vector) {
  for _ in 0..20 {
    before = cart_position(tab)
    wait(500ms)
    if [before, cart_position(tab)].all(seen => (seen - place).length() < 300.0) { return }
  }

  panic("the cart isn't there after ten seconds")
}

pub const baskets = "+Jade +Chili +Ginger -Chili -Jade"

// Opens Nested Baskets, and stops on Ginger's left without having crossed a stripe.
pub fn beside_ginger() -> BrowserTab {
  tab = open_lunch("Nested Baskets")
  drive_to(tab, -1100.0, 5200.0)
  expect listed(tab) == baskets
  tab
}

// Wins Wedding Feast, with the door at the top, by folding Chili and then Indigo.
pub fn win_wedding_feast(tab: BrowserTab) {
  drive_to(tab, -4200.0, 3500.0)
  tab.press("f")
  drive_to(tab, -1100.0, 3100.0)
  tab.press("f")
  expect becomes_true(10s, () => tab.is_visible("Watch the replay"))
}

// The list above the room, such as "+Jade -Plum", where + is clockwise.
pub fn listed(tab: BrowserTab) -> Text { spelled_tags(tab, ".rail li:not(.going)") }

// This reads the tag in each of some items that are side by side.
pub fn spelled_tags(tab: BrowserTab, items: Str) -> Text {
  labels = List.filled_by(
    tab.count(css(items)),
    i => tab.attribute(css(":nth-child({i + 1} of {items}) .tag"), "aria-label")
      else panic("that isn't a tag"),
  )
  labels.join(" ").replace("counterclockwise round ", "-").replace("clockwise round ", "+")
}

pub fn corners_of(tab: BrowserTab, target: Str) -> List<Vector> {
  path = tab.attribute(target, "d") else panic("that isn't a path")
  path.split('L').list().map(read_pair)
}

// The corners of the line as it's drawn, from the door to the cart.
pub fn drawn_line(tab: BrowserTab) -> List<Vector> { corners_of(tab, css(".ribbon")) }

// Where the customers who wait are drawn. It fails the test unless they're all who are left of
// `total`, and stand in ticket order, apart, along the drawn line or outside.
pub fn customers_in_turn(tab: BrowserTab, total: Int) -> List<Vector> {
  served = tab.count(css(".diner"))
  tickets = List.filled_by(total - served, i => "{served + i + 1}")
  expect tab.texts(css(".customer")).reversed() == tickets

  line = drawn_line(tab)
  expect line.first() == vec2(0.0, 0.0) and line.last() == cart_position(tab)
  places = tickets.map(ticket => position_of(tab, css(".customer", text: ticket)))
  var nearest = 700.0
  for distance in distances_along(line.reversed() + way_outside, places) {
    expect distance > nearest - 2.0
    nearest = distance + 430.0
  }

  places
}

// Steers the cart back along its line with the arrow keys, until the line is straight.
pub fn unwind(tab: BrowserTab) {
  unwind_watching(tab, () => {})
}

// This also takes a look before each tenth of a second, and once the line is straight.
pub fn unwind_watching(tab: BrowserTab, look: fn()) {
  tab.set_frame_rate(10)
  for _ in 0..600 {
    look()
    if tab.count(css(".ribbon.straight")) == 1 { return }
    target = Trail(drawn_line(tab).reversed()).pose_at(800.0).position
    keys = keys_along((target - cart_position(tab)).normalize_or_zero())
    for key in keys { tab.key_down(key) }
    wait(100ms)
    for key in keys { tab.key_up(key) }
  }

  panic("the line isn't straight after a minute")
}

// Wins Figure Eight, with the door at the top, on a page that has only just opened. In Chromium
// each step is slow, and this takes far fewer than `unwind`.
pub fn drive_figure_eight(tab: BrowserTab) {
  tab.set_frame_rate(10)
  wait(200ms)
  legs = [
    ("down", 22), ("left", 12), ("up", 14), ("right", 16), ("down", 13), ("right", 18), ("up", 9),
  ]
  for (key, tenths) in legs { hold(tab, key, 100ms * tenths) }
  expect tab.is_visible("Watch the replay")
}

// Wins Figure Eight, and opens its replay.
pub fn open_replay() -> BrowserTab {
  tab = open_muted()
  expect not tab.is_visible("Watch the replay")
  unwind(tab)
  tab.click("Watch the replay")
  tab
}

pub fn replay_clock(tab: BrowserTab) -> Int {
  tab.value("Replay time").to_int() else panic("that isn't a time")
}

fn keys_along(way: Vector) -> List<Text> {
  var keys = List<Text>()
  if way.x.abs() > 0.38 {
    keys.push(if way.x < 0.0 { "left" } else { "right" })
  }

  if way.y.abs() > 0.38 {
    keys.push(if way.y < 0.0 { "up" } else { "down" })
  }

  keys
}
