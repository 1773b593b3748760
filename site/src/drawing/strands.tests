import test_tabs { BrowserTab, css, open_tab }
import ../floor { cross }
import ../lunches { regulars }
import ../photos { Screenshots, photograph }
import ../player { corners_of, drawn_line, numbers_in, open_muted, unwind_watching }

// Where two stretches of a path cross, and the way that each is going.
data Crossing { place: Vector, earlier: Vector, later: Vector }

fn crossings_in(path: [Point]) -> List<Crossing> {
  var found = List<Crossing>()
  for j in 1..path.size {
    for i in 1..j {
      (a, b, c, d) = (path[i - 1], path[i], path[j - 1], path[j])
      (from, to) = (F64(cross(c, d, a)), F64(cross(c, d, b)))
      if from * to >= 0.0 or F64(cross(a, b, c)) * F64(cross(a, b, d)) >= 0.0 { continue }
      found.push(Crossing {
        place: a.vector().mix(b.vector(), from / (from - to)),
        earlier: (b.vector() - a.vector()).normalize_or_zero(),
        later: (d.vector() - c.vector()).normalize_or_zero(),
      })
    }
  }

  found
}

fn joined<T: Copy + Equal>(strands: [List<T>]) -> List<T> {
  var whole: List<T> = [strands[0][0]]
  for strand in strands {
    expect strand.first() == whole.last()
    whole.extend(strand[1..])
  }

  whole
}

test "the strands make up the whole line, and none crosses itself" (
  first: Point,
  second: Point,
  rest: List<Point>,
) {
  path = [first, second] + rest
  strands = strands_of(path)
  expect joined(strands) == path
  expect strands.all(strand => crossings_in(strand).is_empty())
}

// Reads the strands that are drawn, from the lowest to the topmost.
fn drawn_strands(tab: BrowserTab, part: Str) -> List<List<Vector>> {
  List.filled_by(
    tab.count(css(".strand")),
    i => corners_of(tab, css(".ribbon" + " + .strand".repeat(i + 1) + " {part}")),
  )
}

test "all through a lunch, the strands are drawn along the line, door's end first" with test_tabs {
  set_time_limit(120s)
  tab = open_muted()
  unwind_watching(tab, () => {
    if tab.is_visible("Watch the replay") {
      expect tab.count(css(".strand")) == 0
    } else {
      expect joined(drawn_strands(tab, ".core")) == drawn_line(tab)
      expect drawn_strands(tab, ".edge") == drawn_strands(tab, ".core")
    }
  })
}

// Places on the middle of one strand and the edge of another, and whether the edge should show.
fn spots_at_crossings(line: [Point]) -> List<(Vector, Bool)> {
  crossings = crossings_in(line)
  var spots = List<(Vector, Bool)>()
  for crossing in crossings {
    slant = crossing.earlier.dot(crossing.later.perpendicular()).abs()
    is_crowded = crossings.count(other => (other.place - crossing.place).length() < 300.0) > 1
    if slant < 0.4 or is_crowded { continue }

    // An edge is 60 mm from its strand's middle.
    for step in [-60.0 / slant, 60.0 / slant] {
      spots.push((crossing.place + crossing.earlier * step, true))
      spots.push((crossing.place + crossing.later * step, false))
    }
  }

  spots
}

test "at a crossing, the strand nearer the cart runs unbroken, and its edges cut the other"
    with test_tabs, Screenshots = process("../../tools/read_screenshots.mjs") {
  set_time_limit(120s)
  tab = open_tab("/")
  tab.resize(2400, 1500)
  var seen = List<Bool>()
  for lunch in regulars {
    tab.click(css("nav .title", text: lunch.title))
    photo = photograph(tab, "crossings")
    people = tab.bounding_boxes(css(".customer, .drinker, .tea-cart, .cart"))
    for (place, shows_edge) in spots_at_crossings(drawn_line(tab).map(Point.nearest)) {
      if people.any(person => person.overlaps(photo.box_round(place, 10.0))) { continue }
      expect (photo.on_floor(place).r < 120) == shows_edge
      seen.push(shows_edge)
    }
  }

  // People stand on most of the crossings.
  expect seen.has(true) and seen.has(false)
}

test "the line grows paler from the cart to the door" with test_tabs {
  tab = open_tab("/")
  tab.click(css("nav .title", text: "Long Life Noodle"))
  lightness = List.filled_by(tab.count(css(".strand")), i => {
    color = tab.attribute(css(".ribbon" + " + .strand".repeat(i + 1) + " .core"), "stroke") else ""
    numbers_in(color.replace("%)", "")).last() else panic("that isn't a color")
  })

  expect lightness.size > 10 and lightness[0] > lightness[lightness.size - 1] + 30.0
  expect lightness == lightness.sorted().reversed()
}
