// What's in view, and how large, in windows of each size.
import test_tabs { role }
import ./player { open_lunch }

with test_tabs

test "the room's picture has its set width in each layout" {
  set_time_limit(120s)
  tab = open_lunch("Wedding Feast")
  for (width, height, picture) in [
    (1920, 1080, 1376.0), (1366, 768, 925.0), (800, 700, 781.0), (844, 390, 482.0),
    (640, 360, 376.0), (568, 320, 305.0), (390, 800, 371.0), (375, 553, 277.0), (320, 568, 257.0),
  ] {
    tab.resize(width, height)
    expect tab.bounding_box(role(:img, "The dining room")).width.is_near(picture, 1.0)
  }
}
