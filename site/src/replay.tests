import test_tabs { BrowserTab, becomes_true, css, wait }
import vectors { vec2 }
import ./floor { Vector }
import ./player {
  beside_ginger, cart_position, customers_in_turn, drawn_line, figures, hold, open_muted,
  open_replay, position_of, replay_clock, spelled_tags, unwind, unwind_watching,
}

with test_tabs

fn says_soon(tab: BrowserTab, words: Str) -> Bool { becomes_true(10s, () => tab.is_visible(words)) }

test "the replay shows each winding coming undone, and ends where the game did" {
  set_time_limit(120s)
  tab = open_replay()
  expect tab.texts(css(".replay .tag")) == ["Chili", "Jade"]
  expect tab.is_visible("The line has 2 windings.") and cart_position(tab) == vec2(-1300.0, 1300.0)
  expect says_soon(
    tab,
    "The winding counterclockwise round Chili met its opposite. 1 winding to go.",
  )
  expect tab.texts(css(".rail li")) == ["Jade"] and tab.texts(css(".done .tag")) == ["Chili"]
  expect tab.count(css(".canceling .cloth-chili")) == 2
    and tab.count(css(".burst.cloth-chili")) == 1
  expect says_soon(tab, "The winding clockwise round Jade met its opposite. 0 windings to go.")
  expect says_soon(tab, "And the line runs straight.") and tab.is_visible("Play the replay")
  expect drawn_line(tab) == [vec2(0.0, 0.0), cart_position(tab)]
  ending = figures(tab)
  tab.click("Play the replay")
  expect tab.is_visible("The line has 2 windings.")
  tab.click("Close the replay")
  expect figures(tab) == ending and tab.is_focused("Watch the replay")
}

test "the replay can be scrubbed, sent to one winding, and left for the next lunch" {
  set_time_limit(120s)
  tab = open_replay()
  tab.type("Replay time", "60")
  still = cart_position(tab)
  wait(1s)
  expect cart_position(tab) == still and still != vec2(-1300.0, 1300.0)

  tab.click(css(".replay .cloth-jade"))
  expect tab.texts(css(".rail li")) == ["Jade"]
  wait(1500ms)
  expect tab.count(css(".rail li")) == 0

  tab.click("Next lunch")
  wait(500ms)
  expect tab.count(css(".replay")) == 0 and figures(tab) == ["4", "0:00.0", "0"]
}

fn tenths(time: Str) -> Int {
  time.replace("0:", "").replace(".", "").to_int() else panic("that isn't under a minute")
}

test "the replay leaves out a false start, and lists when each winding came undone" {
  set_time_limit(120s)
  tab = open_muted()
  hold(tab, "left", 1s)
  tab.click("Start over")
  wait(500ms)
  unwind(tab)
  tab.click("Watch the replay")
  listed = tab.texts(css(".replay small")).map(tenths)
  for i, time in listed {
    tab.type("Replay time", "{time * 6 - 1}")
    expect tab.count(css(".rail li")) == 2 - i
    tab.type("Replay time", "{time * 6 + 5}")
    expect tab.count(css(".rail li")) == 1 - i
  }

  expect listed.size == 2
}

data Picture {
  figures: List<Text>,
  rail: List<Text>,
  line: List<Vector>,
  customers: List<Vector>,
  tea_cart: Vector,
}

fn picture_of(tab: BrowserTab, customers: Int = 33) -> Picture {
  Picture {
    figures: figures(tab),
    rail: tab.texts(css(".rail li")),
    line: drawn_line(tab),
    customers: customers_in_turn(tab, customers),
    tea_cart: position_of(tab, css(".tea-cart")),
  }
}

test "the replay draws what the game drew, with everyone in their places" {
  set_time_limit(120s)
  tab = open_muted()

  // This lunch has a bump in it, and each frame after this is six ticks.
  tab.set_frame_rate(10)
  wait(200ms)
  hold(tab, "up", 1s)
  var seen = List<Picture>()
  unwind_watching(tab, () => seen.push(picture_of(tab)))
  expect seen.size > 50 and figures(tab)[2] != "0"
  wait(5s)
  tab.click("Watch the replay")
  for i in reverse 0..seen.size - 1 by 4 {
    tab.type("Replay time", "{tenths(seen[i].figures[1]) * 6}")
    expect picture_of(tab) == seen[i]
  }
}

// Scrubs through the tenth of a second that's listed as `time`, and stops on the first tick on
// which just `count` of `items` are left.
fn tick_that_leaves(tab: BrowserTab, time: Str, count: Int, items: Str) -> Int {
  for tick in tenths(time) * 6..tenths(time) * 6 + 6 {
    tab.type("Replay time", "{tick}")
    if tab.count(css(items)) == count { return tick }
  }

  panic("nothing went then")
}

fn tick_of_undoing(tab: BrowserTab, index: Int) -> Int {
  tick_that_leaves(tab, tab.texts(css(".replay small"))[index], 1 - index, ".rail li")
}

fn tick_of_fold(tab: BrowserTab, time: Str) -> Int { tick_that_leaves(tab, time, 2, ".table") }

test "the replay runs at 2.5 times the game's speed, and at 0.6 within 0.6 seconds of an undoing" {
  set_time_limit(120s)
  tab = open_replay()
  undoings = [tick_of_undoing(tab, 0), tick_of_undoing(tab, 1)]
  tab.type("Replay time", "0")

  // In a frame the game would take six ticks, so the replay takes 15, or 3.6 on average.
  tab.set_frame_rate(10)
  tab.click("Play the replay")
  expect becomes_true(1s, () => replay_clock(tab) > 0)
  var steps = Set<Int>()
  loop {
    before = replay_clock(tab)
    wait(100ms)
    if tab.is_visible("Play the replay") { break }
    is_near = undoings.any(undoing => (undoing - before).abs() <= 36)
    step = replay_clock(tab) - before
    expect if is_near { step is 3 | 4 } else { step == 15 }
    steps.add(step)
  }

  expect steps.size == 3
}

test "an undoing is ticked off on its own tick, and its button plays from just before it" {
  set_time_limit(120s)
  tab = open_replay()
  index = each(0, 1)
  tick = tick_of_undoing(tab, index)
  expect tab.count(css(".replay .done")) == index + 1
  expect position_of(tab, css(".burst")) == cart_position(tab)
  expect tab.attribute("Replay time", "aria-valuetext") == tab.texts(css(".replay small"))[index]
  tab.type("Replay time", "{tick - 1}")
  expect tab.count(css(".replay .done")) == index
  tab.click(css(".replay li:nth-child({index + 1}) button"))
  expect replay_clock(tab) == tick - 36 and tab.is_visible("Pause the replay")
}

test "serving waits while the replay is open" {
  set_time_limit(120s)
  tab = open_replay()
  wait(1s)
  tab.click("Close the replay")
  expect tab.count(css(".diner")) <= 1
  wait(1s)
  expect tab.count(css(".diner")) >= 9
}

// Folds Ginger in Nested Baskets, and opens the replay. It returns the time that the fold was made.
fn replay_a_fold() -> (BrowserTab, Text) {
  tab = beside_ginger()
  tab.press("f")
  time = figures(tab)[1]
  expect says_soon(tab, "Watch the replay")
  tab.click("Watch the replay")
  (tab, time)
}

test "the replay lists all that a fold took off, and stands the table up when it's scrubbed back" {
  set_time_limit(120s)
  (tab, time) = replay_a_fold()
  expect spelled_tags(tab, ".replay li") == "+Ginger +Chili -Chili +Jade -Jade"
  expect tab.texts(css(".replay small")) == List.filled(5, time)
  expect tab.texts(css(".replay li:has(em)")) == ["Ginger {time} folded away"]

  tick = tick_of_fold(tab, time)
  for _ in 0..2 {
    // The cart is in reach here, with a fold left, but this is only a replay.
    tab.type("Replay time", "{tick - 1}")
    tab.press("f")
    expect tab.texts(css(".table")) == ["Jade", "Ginger", "Chili"] and tab.is_visible("1 fold left")
    expect player.listed(tab) == "+Jade +Chili +Ginger -Chili -Jade"
    expect tab.count(css(".done, .folded, .going, .banquet-bar button")) == 0

    tab.type("Replay time", "{tick + 30}")
    expect tab.texts(css(".table")) == ["Jade", "Chili"] and tab.is_visible("0 folds left")
    expect player.listed(tab) == "" and tab.count(css(".done")) == 5
    expect tab.is_visible("Ginger is folded away, and 5 windings went. 0 windings to go.")
  }
}

test "the replay slows within 0.6 seconds of a fold" {
  set_time_limit(120s)
  (tab, time) = replay_a_fold()
  tick = tick_of_fold(tab, time)
  tab.type("Replay time", "0")
  tab.click("Play the replay")
  expect becomes_true(1s, () => replay_clock(tab) > 0)
  while replay_clock(tab) < tick + 100 {
    before = replay_clock(tab)
    wait(100ms)
    step = replay_clock(tab) - before
    expect if (tick - before).abs() <= 36 { step is 3 | 4 } else { step == 15 }
  }
}

test "a lunch that was served now is replayed up to the press, with its slack until then" {
  set_time_limit(120s)
  tab = beside_ginger()
  tab.press("f")
  time = figures(tab)[1]
  wait(500ms)
  tab.press("n")
  at_the_press = picture_of(tab, customers: 91)
  wait(1s)
  tab.click("Watch the replay")
  expect tab.texts(css(".replay small")) == List.filled(5, time)
  expect says_soon(tab, "And the line runs straight.") and tab.is_visible("Play the replay")
  expect picture_of(tab, customers: 91) == at_the_press and at_the_press.line.size == 2
  end = replay_clock(tab)
  expect end == tick_of_fold(tab, time) + 30

  // The slack still lies round Jade and Chili, and N can't take it in here.
  tab.type("Replay time", "{end - 1}")
  slack = picture_of(tab, customers: 91)
  expect slack.line.any(it => it.x > 4400.0) and slack.line.any(it => it.x < -4400.0)
  tab.press("n")
  expect picture_of(tab, customers: 91) == slack and not tab.is_visible("Serve now")

  tab.type("Replay time", "0")
  expect figures(tab) == ["5", "0:00.0", "0"]
  for (clock, seen) in [(end, at_the_press), (end - 1, slack)] {
    tab.type("Replay time", "{clock}")
    expect picture_of(tab, customers: 91) == seen
  }
}
