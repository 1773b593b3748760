import test_tabs { css, open_tab, wait }
import vectors { vec2 }
import ./floor { Table }
import ./lunches { regulars }
import ./photos { Photo, Rgb, Screenshots, photograph }
import ./player { drawn_line, drive_to, open_lunch }
import ./trail { Trail }
import ./rooms
import ./cart

with test_tabs, Screenshots = process("../tools/read_screenshots.mjs")

// The stripes take this much longer to change their widths than a lunch takes to open.
const stripes_settling = 300ms

// This spot is clear of the table's name and its dishes.
fn cloth_color(photo: Photo, table: Table) -> Rgb {
  photo.on_floor(table.center.vector() + vec2(0.0, 210.0))
}

// What's seen along a table's stripe, at this many millimeters to one side of its middle.
fn along_stripe(photo: Photo, table: Table, aside: F64) -> List<Rgb> {
  way = table.center.vector().normalize_or_zero()
  start = table.center.vector() + way.perpendicular() * aside
  List.filled_by(65, i => photo.on_floor(start + way * (700.0 + 25.0 * F64(i))))
}

// How much of the cloth's color has been laid over the floor's, from 0 to 1. It's 0 for any color
// that isn't a blend of the two.
fn share_of(cloth: Rgb, tiles: Rgb, seen: Rgb) -> F64 {
  whole = tiles.distance(cloth)
  if tiles.distance(seen) + seen.distance(cloth) > whole + 8.0 { return 0.0 }
  tiles.distance(seen) / whole
}

test "every table has a stripe in its own color, with arrows on the one to cross next" {
  set_time_limit(120s)
  lunch = regulars[each(0, 5)]
  tab = open_lunch(lunch.title)
  wait(stripes_settling)
  photo = photograph(tab, "stripes")
  tiles = photo.on_floor(vec2(-6000.0, 7500.0))
  for table in lunch.room.tables {
    cloth = cloth_color(photo, table)
    shares = along_stripe(photo, table, 0.0).map(seen => share_of(cloth, tiles, seen))

    // The line and its customers cover some of it.
    expect shares.count(share => share > 0.15) > 30
    expect shares.any(share => share > 0.5)

    // An arrow is wider than a stripe's stitches, and in the cloth's full color.
    is_next = table.cloth == lunch.tangle[lunch.tangle.size - 1].cloth
    sides = along_stripe(photo, table, 70.0)[40..]
    expect sides.any(seen => seen.distance(cloth) < 10.0) == is_next
  }
}

test "Jade is green, and Chili is red" {
  set_time_limit(120s)
  photo = photograph(open_tab("/"), "green-and-red")
  [jade, chili] = regulars[0].room.tables.map(table => cloth_color(photo, table))
    else panic("Figure Eight has two tables")
  expect jade.g > jade.r + 60 and jade.g > jade.b + 20
  expect chili.r > chili.g + 100 and chili.r > chili.b + 100
}

fn yellowness(color: Rgb) -> Int { min(color.r, color.g) - color.b }

test "the floor is yellower beside the line behind the cart than it is elsewhere" {
  set_time_limit(120s)
  tab = open_tab("/")
  photo = photograph(tab, "glow")
  way_back = Trail(drawn_line(tab).reversed())

  // These are between the first few customers, and clear of the strand that crosses here.
  for behind in [1000.0, 1600.0, 2800.0] {
    pose = way_back.pose_at(behind)
    aside = vec2(pose.heading.cos(), pose.heading.sin()).perpendicular()
    beside = photo.on_floor(pose.position + aside * 250.0)
    expect yellowness(beside) > yellowness(photo.on_floor(pose.position + aside * 450.0)) + 40
  }
}

test "the five tables differ in color, and each tag in the list has its table's" {
  set_time_limit(120s)
  lunch = regulars[5]
  tab = open_lunch(lunch.title)
  wait(stripes_settling)
  photo = photograph(tab, "cloths")
  colors = Map.of(lunch.room.tables, table => (table.cloth, cloth_color(photo, table)))
  expect colors.size == 5
  for cloth, color in colors {
    expect colors.all((other, its_color) => other == cloth or color.distance(its_color) > 60.0)
  }

  tags = tab.bounding_boxes(css(".rail li .tag"))
  expect tags.size == 10
  for i, tag in tags {
    table = colors.get(lunch.tangle[i].cloth) else panic("there's no such table")
    expect photo.at(tag.x + tag.width / 2.0, tag.y + 3.0).distance(table) < 10.0
  }
}

test "a table in reach is ringed in its own color, and leaves a faint mark when it's folded" {
  set_time_limit(120s)
  tab = open_lunch("Nested Baskets")
  wait(stripes_settling)
  ginger = rooms.three_tables.tables[1]
  (center, on_ring) = (ginger.center.vector(), ginger.center.vector() + vec2(1200.0, 900.0))
  far = photograph(tab, "far")
  (cloth, tiles) = (cloth_color(far, ginger), far.on_floor(on_ring))
  drive_to(tab, -1100.0, 5200.0)
  expect photograph(tab, "near").on_floor(on_ring).distance(cloth) < 10.0
  expect tiles.distance(cloth) > 60.0

  // The line has gone from there by now, and the diners haven't set out.
  tab.press("f")
  wait(2500ms)
  gone = photograph(tab, "gone")
  edge = List.filled_by(40, i => gone.on_floor(center + cart.direction(F64(i) / 20.0) * 560.0))
  expect edge.map(seen => share_of(cloth, tiles, seen)).max() is some(share) and 0.2 < share < 0.6
  expect gone.on_floor(on_ring).distance(tiles) < 10.0
}
