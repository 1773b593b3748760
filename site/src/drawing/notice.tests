import test_tabs { BoundingBox, css, role, wait }
import ../floor { Point }
import ../photos { Rgb, Screenshots, photograph }
import ../player { drive_figure_eight, is_inside, open_muted, unwind_watching }

test "wherever a winding comes undone, its notice is wholly in the picture" (
  cart: Point,
  is_sideways: Bool,
) {
  (place, corner, size) = if is_sideways {
    (vec2(F64(cart.y), F64(-cart.x)), vec2(-1080.0, -6720.0), vec2(9300.0, 13440.0))
  } else {
    (cart.vector(), vec2(-6720.0, -1080.0), vec2(13440.0, 9300.0))
  }

  start = plate_center(place, each(0.0, 1.0), corner, size) - plate / 2.0
  expect is_inside(
    BoundingBox { x: start.x, y: start.y, width: plate.x, height: plate.y },
    BoundingBox { x: corner.x, y: corner.y, width: size.x, height: size.y },
  )
}

test "in a lunch, each undoing has a notice, which is drawn last" with test_tabs {
  set_time_limit(120s)
  tab = open_muted()
  var seen = Set<Text>()
  unwind_watching(tab, () => {
    expect tab.texts(css(".stage svg > .notice:last-child"))
      == List<Text>.filled(tab.count(css(".burst")), "Undone!")
    for cloth in ["jade", "chili"] {
      if tab.count(css(".notice.cloth-{cloth}")) == 1 { seen.add(cloth) }
    }
  })

  expect seen.size == 2
}

test "in the replay, the notice is light on dark from start to end, with nothing over it"
    with test_tabs, Screenshots = process("../../tools/read_screenshots.mjs") {
  set_time_limit(120s)
  tab = open_muted()
  drive_figure_eight(tab)
  (width, height) = each((1280, 800), (390, 800))
  tab.resize(width, height)
  tab.click("Watch the replay")
  tab.type("Replay time", "216")
  expect not tab.is_visible("Undone!")

  // Chili's winding comes undone on tick 217, and the cart then drives up under the notice.
  for tick in [217, 245, 276] {
    tab.type("Replay time", "{tick}")
    photo = photograph(tab, "notice")
    expect tab.count(css(".notice.cloth-chili")) == 1
    word = tab.bounding_box(css("text", text: "Undone!"))
    (ring, plate_box) = (tab.bounding_box(css(".burst")), tab.bounding_box(css(".notice rect")))
    expect is_inside(word, plate_box)
    expect (word.x + word.width / 2.0).is_near(ring.x + ring.width / 2.0, 5.0)

    (dark, light) = (Rgb { r: 35, g: 21, b: 23 }, Rgb { r: 251, g: 241, b: 220 })
    colors = photo.within(word)
    expect colors.all(
      seen => dark.distance(seen) + seen.distance(light) < dark.distance(light) + 5.0
    )
    expect colors.count(seen => seen.distance(dark) < 10.0) > colors.size / 3
    expect colors.count(seen => seen.distance(light) < 100.0) > colors.size / 20
  }
}
