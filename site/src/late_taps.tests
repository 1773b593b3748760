// A tap that comes late, or a second one, mustn't throw away a lunch's replay.
import test_tabs { BoundingBox, BrowserTab, becomes_true, css, wait }
import ./player {
  beside_ginger, drawn_line, drive_figure_eight, drive_to, figures, is_inside, open_lunch,
  open_muted, point_at,
}
import ./trail { Trail }
import ./viewports {
  all_viewports, expect_in_view, phones, ready_to_fold, resize, small_phones, spot_in, tap_at,
}

with test_tabs

fn caption_buttons(tab: BrowserTab) -> List<BoundingBox> {
  tab.bounding_boxes(css(".caption button"))
}

// From a win, through its replay and back, this fails the test if Next lunch is ever on a place in
// the window where another of the caption's buttons has stood. Nor may it be within 16 pixels of
// one, since a browser gives a tap that only just misses to the nearest button.
fn expect_next_lunch_apart(tab: BrowserTab, take stood: List<BoundingBox>) {
  for step in ["Watch the replay", "", "", "Close the replay", ""] {
    if tab.is_visible("Watch the replay") { stood.push(tab.bounding_box("Watch the replay")) }
    BoundingBox { x, y, width, height } = tab.bounding_box("Next lunch")
    near = BoundingBox { x: x - 16.0, y: y - 16.0, width: width + 32.0, height: height + 32.0 }
    expect not stood.any(place => place.overlaps(near))
    if step == "" { wait(1500ms) } else { tab.click(step) }
  }
}

test "a slow second tap on Watch the replay keeps the lunch, and Next lunch is beside that place" {
  set_time_limit(120s)
  phone = each(phones)
  (tab, thumb) = ready_to_fold(phone)
  for _ in 0..2 {
    tap_at(tab, thumb)
    wait(300ms)
  }

  wait(1s)
  watch = tab.bounding_box("Watch the replay")
  for _ in 0..2 {
    tap_at(tab, spot_in(watch, 0.75, 0.25))
    wait(600ms)
  }

  expect tab.texts(css(".receipt h2")) == ["Nested Baskets"] and tab.count(css(".replay")) == 1
  expect_in_view(tab, phone)
  expect not tab.bounding_box("Next lunch").overlaps(watch)
  tab.tap("Next lunch")
  expect tab.texts(css(".receipt h2")) == ["Lotus Wrap"]
}

test "in any window, Next lunch is never where Fold, Serve now or Watch the replay has stood" {
  set_time_limit(300s)
  viewport = each(all_viewports)
  tab = beside_ginger()
  resize(tab, viewport)
  var stood = List<BoundingBox>()
  for key in ["f", "n"] {
    stood.extend(caption_buttons(tab))
    tab.press(key)
  }

  expect_next_lunch_apart(tab, stood)
}

test "in a lunch with no folds, Next lunch is never where Watch the replay has stood" {
  set_time_limit(300s)
  tab = open_muted()
  drive_figure_eight(tab)
  for viewport in all_viewports {
    resize(tab, viewport)
    expect_next_lunch_apart(tab, [])
  }
}

test "in any window, the page stays put when the replay opens, so a second tap can't lose it" {
  set_time_limit(300s)
  tab = beside_ginger()
  tab.press("f")
  tab.press("n")
  for viewport in all_viewports {
    resize(tab, viewport)
    (room, watch) = (tab.bounding_box(css(".stage")), tab.bounding_box("Watch the replay"))
    for _ in 0..2 {
      wait(600ms)
      tap_at(tab, spot_in(watch, 0.9, 0.9))
    }

    expect tab.count(css(".replay")) == 1 and tab.bounding_box(css(".stage")) == room
    tab.click("Close the replay")
    tab.scroll_by(css(".caption"), 0.0, -2000.0)
  }
}

test "with a fold still left, both buttons are in view, and a late tap on Serve now keeps the lunch" {
  set_time_limit(300s)
  tab = open_lunch("Wedding Feast")
  drive_to(tab, -4200.0, 5500.0)
  tab.press("f")

  // The other six windings are undone by leading the cart back along the line.
  tab.pointer_down()
  for _ in 0..400 {
    if tab.is_visible("Serve now") { break }
    point_at(tab, Trail(drawn_line(tab).reversed()).pose_at(1100.0).position)
    wait(if figures(tab)[0] is "0" | "1" { 100ms } else { 300ms })
  }

  tab.pointer_up()
  var stood = List<BoundingBox>()
  for phone in phones + small_phones {
    resize(tab, phone)
    expect_in_view(tab, phone)
    expect caption_buttons(tab).all(button => button.height >= 44.0)
    parts = tab.bounding_boxes(css(".banquet-bar > *"))
    expect parts.size == 3 and tab.is_visible("1 fold left") and tab.is_visible("Serve now")
    expect parts.all(part => is_inside(part, tab.bounding_box(css(".caption"))))
    stood.push(tab.bounding_box("Serve now"))
  }

  var all_stood = List<List<BoundingBox>>()
  for viewport in all_viewports {
    resize(tab, viewport)
    all_stood.push(caption_buttons(tab))
  }

  expect becomes_true(10s, () => tab.is_visible("Next lunch"))
  for i, phone in phones + small_phones {
    resize(tab, phone)
    expect not tab.bounding_box("Next lunch").overlaps(stood[i])
    for across in [0.98, 0.5, 0.02] {
      tap_at(tab, spot_in(stood[i], across, 0.5))
      wait(600ms)
      expect tab.texts(css(".receipt h2")) == ["Wedding Feast"] and tab.is_visible("Next lunch")
      if tab.is_visible("Close the replay") { tab.click("Close the replay") }
    }
  }

  for i, viewport in all_viewports {
    resize(tab, viewport)
    expect_next_lunch_apart(tab, all_stood[i])
  }
}
