import test_tabs { BrowserTab, css, open_tab, wait }
import ./lunches { regulars }
import ./player {
  drive_to, figures, hold, is_inside, listed, open_lunch, open_muted, spelled_tags, unwind_watching,
}

with test_tabs

// The way that a tag's icon goes round. It's an arc that ends in an arrowhead, and SVG draws an
// arc clockwise if its last flag is 1.
fn icon_turn(tab: BrowserTab, tag: Str) -> Text {
  path = tab.attribute(css("{tag} svg path"), "d") else panic("there's no icon")
  if path.contains("a9 9 0 1 1") { return "clockwise" }
  if path.contains("a9 9 0 1 0") { return "counterclockwise" }
  panic("that icon doesn't go round")
}

// What a tag shows, which has to be what it tells a screen reader too.
fn read_tag(tab: BrowserTab, tag: Str) -> Text {
  shown = "{icon_turn(tab, tag)} round {tab.texts(css(tag))[0]}"
  expect tab.attribute(css(tag), "aria-label") == shown
  shown
}

fn read_tags(tab: BrowserTab, tags: Str) -> List<Text> {
  List.filled_by(tab.count(css(tags)), i => read_tag(tab, "{tags}:nth-child({i + 1})"))
}

test "the rail lists the windings from the door, and the advice is to undo the last" {
  tab = open_tab("/")
  expect tab.texts(css(".rail li")) == ["Jade", "Chili"]
  expect tab.attribute(css(".rail .cloth-jade"), "aria-label") == "clockwise round Jade"
  expect tab.attribute(css(".rail .cloth-chili"), "aria-label") == "counterclockwise round Chili"
  hold(tab, "down", 100ms)
  expect tab.is_visible("Go clockwise round Chili, across its stripe and no other.")
}

test "each winding's icon goes round the way that the winding does" {
  set_time_limit(120s)
  tab = open_tab("/")
  tab.click(css("nav .title", text: "The Pretzel"))
  expect List.filled_by(4, i => read_tag(tab, ".rail li:nth-child({i + 1}) .tag")) == [
    "clockwise round Jade",
    "clockwise round Chili",
    "counterclockwise round Jade",
    "counterclockwise round Chili",
  ]
}

test "a winding that has just come undone is shown beside its opposite" {
  set_time_limit(120s)
  tab = open_muted()
  var shown = List<List<Text>>()
  unwind_watching(tab, () => {
    pair = read_tags(tab, ".canceling .tag")
    if shown.last() != pair { shown.push(pair) }
  })

  expect shown == [
    [],
    ["counterclockwise round Chili", "clockwise round Chili"],
    [],
    ["clockwise round Jade", "counterclockwise round Jade"],
  ]
}

test "what a fold takes off is shown going from where it stood, the table's own windings first" {
  set_time_limit(120s)
  tab = open_lunch("Lotus Wrap")
  drive_to(tab, -3000.0, 4000.0)
  drive_to(tab, 1100.0, 4700.0)
  tab.press("f")
  expect listed(tab) == "+Jade +Ginger" and figures(tab)[0] == "2"
  expect tab.is_visible("Plum is folded away, and 6 windings went.")
  expect tab.texts(css(".notice.cloth-plum")) == ["6 gone!"]

  var shown = List<Text>(), widths = List<F64>()
  for _ in 0..25 {
    row = spelled_tags(tab, ".rail li")
    if shown.last() != row { shown.push(row) }
    widths.push(tab.bounding_box(css(".rail ol")).width)
    wait(100ms)
  }

  expect shown == [
    "+Jade -Plum +Ginger +Chili +Jade +Plum -Jade -Chili",
    "+Jade +Ginger +Chili +Jade -Jade -Chili",
    "+Jade +Ginger +Chili -Chili",
    "+Jade +Ginger",
  ]

  // They shrink, and don't just vanish.
  expect widths == widths.sorted().reversed() and Set.of(widths.map(it => it.to_fixed(0))).size > 8
  expect tab.count(css(".notice")) == 0
  expect tab.is_visible("Go counterclockwise round Ginger, across its stripe and no other.")
}

test "the help's examples show the windings that it says they do" {
  tab = open_tab("/")
  tab.click("How to play")
  examples = List.filled_by(3, i => read_tags(tab, ".examples > :nth-child({i + 1}) .tag"))
  expect examples == [
    ["clockwise round Jade", "counterclockwise round Jade"],
    ["clockwise round Jade", "counterclockwise round Chili"],
    ["clockwise round Jade", "clockwise round Chili", "counterclockwise round Jade"],
  ]

  expect tab.texts(css(".examples dd")).map(verdict => verdict == "These cancel.")
    == [true, false, false]
}

test "on a phone, Figure Eight's names are whole, and Long Life Noodle has initials" {
  set_time_limit(120s)
  tab = open_tab("/")
  tab.resize(390, 800)
  expect tab.texts(css(".rail li")) == ["Jade", "Chili"]
  tab.click(css("nav .title", text: "Long Life Noodle"))
  expect tab.texts(css(".rail li")) == ["C", "C", "G", "I", "J", "P", "J", "I", "P", "G"]
  tab.resize(1280, 800)
  expect tab.texts(css(".rail li")) == regulars[5].tangle.map(winding => "{winding.cloth.title}")
}

// Fails the test unless the tags from this one on are side by side, with all that's on them clear.
fn expect_readable(tab: BrowserTab, first: Int) {
  track = tab.bounding_box(css(".track"))
  tags = tab.bounding_boxes(css(".rail li .tag"))
  arrows = tab.bounding_boxes(css(".rail li svg"))
  names = tab.bounding_boxes(css(".rail li .name"))
  for i in first..tags.size {
    expect is_inside(tags[i], track)
      and is_inside(arrows[i], tags[i])
      and is_inside(names[i], tags[i])
    expect arrows[i].width >= 14.0 and names[i].height >= 14.0
    expect arrows[i].x + arrows[i].width < names[i].x + 0.5
    expect i == first or not tags[i].overlaps(tags[i - 1])
  }

  expect not tab.overflows_horizontally(css("html"))
}

test "each tag can be read, and only as many names are shortened as have to be, door's end first" {
  set_time_limit(120s)
  lunch = regulars[each(0, 2, 3, 4, 5)]
  tab = open_tab("/")
  tab.click(css("nav .title", text: lunch.title))
  for (width, height) in [
    (390, 800), (390, 600), (568, 320), (667, 375), (701, 900), (844, 390), (901, 501), (1280, 800),
  ] {
    tab.resize(width, height)
    expect_readable(tab, 0)
    names = tab.texts(css(".rail li"))
    shortened = names.count(name => name.size == 1)
    for i, winding in lunch.tangle {
      expect names[i] == if i < shortened { winding.cloth.title[..1] } else { winding.cloth.title }
    }

    // No tag is 55 pixels wider for having its whole name.
    expect shortened == 0 or tab.bounding_box(css(".slack")).width < 55.0
  }
}

test "a list of over ten windings stays on a phone's screen, with its last two tags clear" {
  set_time_limit(120s)
  tab = open_muted()
  tab.set_frame_rate(10)
  tab.click(css("nav .title", text: "Long Life Noodle"))

  // This crosses Chili's stripe.
  hold(tab, "up", 2500ms)
  tab.resize(390, 800)
  expect tab.count(css(".rail li")) == 11
  expect_readable(tab, 9)
}
