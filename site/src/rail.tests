import test_tabs { BrowserTab, css, open_tab }
import ./player { open_muted, unwind_watching }

with test_tabs

// The way that a tag's icon goes round. It's an arc that ends in an arrowhead, and SVG draws an
// arc clockwise if its last flag is 1.
fn icon_turn(tab: BrowserTab, tag: Str) -> Text {
  path = tab.attribute(css("{tag} svg path"), "d") else panic("there's no icon")
  if path.contains("a9 9 0 1 1") { return "clockwise" }
  if path.contains("a9 9 0 1 0") { return "counterclockwise" }
  panic("that icon doesn't go round")
}

// What a tag shows, which has to be what it tells a screen reader too.
fn read_tag(tab: BrowserTab, tag: Str) -> Text {
  shown = "{icon_turn(tab, tag)} round {tab.texts(css(tag))[0]}"
  expect tab.attribute(css(tag), "aria-label") == shown
  shown
}

fn read_tags(tab: BrowserTab, tags: Str) -> List<Text> {
  List.filled_by(tab.count(css(tags)), i => read_tag(tab, "{tags}:nth-child({i + 1})"))
}

test "each winding's icon goes round the way that the winding does" {
  tab = open_tab("/")
  tab.click(css("nav .title", text: "The Pretzel"))
  expect List.filled_by(4, i => read_tag(tab, ".rail li:nth-child({i + 1}) .tag")) == [
    "clockwise round Jade",
    "clockwise round Chili",
    "counterclockwise round Jade",
    "counterclockwise round Chili",
  ]
}

test "a winding that has just come undone is shown beside its opposite" {
  set_time_limit(120s)
  tab = open_muted()
  var shown = List<List<Text>>()
  unwind_watching(tab, () => {
    pair = read_tags(tab, ".canceling .tag")
    if shown.last() != pair { shown.push(pair) }
  })

  expect shown == [
    [],
    ["counterclockwise round Chili", "clockwise round Chili"],
    [],
    ["clockwise round Jade", "counterclockwise round Jade"],
  ]
}

test "the help's examples show the windings that it says they do" {
  tab = open_tab("/")
  tab.click("How to play")
  examples = List.filled_by(3, i => read_tags(tab, ".examples > :nth-child({i + 1}) .tag"))
  expect examples == [
    ["clockwise round Jade", "counterclockwise round Jade"],
    ["clockwise round Jade", "counterclockwise round Chili"],
    ["clockwise round Jade", "clockwise round Chili", "counterclockwise round Jade"],
  ]

  expect tab.texts(css(".examples dd")).map(verdict => verdict == "These cancel.")
    == [true, false, false]
}
