import test_tabs { BrowserTab, css, role, wait }
import ./player {
  cart_position, corners_of, figures, hold, leave_the_page, open_lunch, open_muted, point_at,
  unwind,
}

with test_tabs

const start = vec2(-1300.0, 1300.0)

fn touch(tab: BrowserTab, place: Vector, finger: Int = 1) {
  tab.finger_down(role(:img, "The dining room"), place.x, place.y, finger: finger)
}

fn is_tugged_to(tab: BrowserTab, place: Vector) -> Bool {
  [from, to] = corners_of(tab, css(".tug path")) else return false

  // A pixel is about 15 mm.
  from == cart_position(tab) and (to - place).length() < 30.0
}

test "W, A, S and D push just as the arrow keys do" {
  (letter, arrow) = each(("w", "up"), ("a", "left"), ("s", "down"), ("d", "right"))
  tab = open_muted()
  tab.set_frame_rate(10)
  wait(200ms)
  hold(tab, arrow, 400ms)
  by_arrow = cart_position(tab)
  tab.click("Start over")
  hold(tab, letter, 400ms)
  expect cart_position(tab) == by_arrow and by_arrow != start
}

test "opposite keys cancel out, and the clock waits until one of them is let go" {
  tab = open_lunch("Figure Eight")
  tab.key_down("left")
  hold(tab, "right", 1s)
  expect figures(tab)[1] == "0:00.0" and cart_position(tab) == start
  wait(500ms)
  expect figures(tab)[1] == "0:00.5"
  expect cart_position(tab).x < start.x and cart_position(tab).y == start.y
}

test "a held key outranks a held pointer, which takes over when the key is let go" {
  set_time_limit(120s)
  tab = open_lunch("Figure Eight")
  tab.key_down("down")
  point_at(tab, vec2(-5000.0, 1300.0))
  tab.pointer_down()
  wait(500ms)
  expect cart_position(tab).x == start.x and cart_position(tab).y > start.y
  tab.key_up("down")
  wait(5s)
  expect (cart_position(tab) - vec2(-5000.0, 1300.0)).length() < 100.0
}

test "a key that's pressed with Control, Alt or Command is left to the browser" {
  tab = open_muted()
  tab.key_down(each("ctrl", "alt", "meta"))
  hold(tab, "s", 300ms)
  expect cart_position(tab) == start
}

test "letting go of Command lets go of every key, since a Mac wouldn't report them" {
  tab = open_muted()
  tab.key_down("left")
  hold(tab, "meta", 250ms)
  wait(1s)
  expect start.x > cart_position(tab).x > -2000.0
}

test "the cart follows a pointer that's dragged, and a press carries on after a pause" {
  set_time_limit(120s)
  tab = open_muted()
  tab.set_frame_rate(10)
  hold(tab, "left", 300ms)
  tab.click("Pause")
  point_at(tab, vec2(-2000.0, 1300.0))
  tab.pointer_down()
  point_at(tab, vec2(-4000.0, 1800.0))
  wait(4s)
  expect is_tugged_to(tab, vec2(-4000.0, 1800.0))
  expect (cart_position(tab) - vec2(-4000.0, 1800.0)).length() < 100.0
}

test "the latest finger steers, until it lifts or the touch is interrupted" {
  set_time_limit(120s)
  tab = open_muted()
  tab.set_frame_rate(10)
  touch(tab, vec2(3000.0, 1000.0))
  touch(tab, vec2(-4000.0, 1300.0), finger: 2)
  tab.finger_move(role(:img, "The dining room"), 2000.0, 2000.0)
  tab.finger_up()
  wait(300ms)
  expect is_tugged_to(tab, vec2(-4000.0, 1300.0))
  tab.cancel_touch()
  expect tab.count(css(".tug")) == 0
}

test "once the line is straight, nothing pushes the cart or pauses the serving" {
  set_time_limit(120s)
  tab = open_muted()
  expect tab.count(css(".steerable")) == 1
  unwind(tab)
  time = figures(tab)[1]
  expect tab.count(css(".steerable")) == 0 and tab.is_disabled("Pause")
  tab.press("p")
  wait(5s)
  parked = cart_position(tab)
  hold(tab, "left", 500ms)
  expect cart_position(tab) == parked and figures(tab)[1] == time
  expect tab.count(css(".diner")) == 33
    and tab.count(css(".steerable")) == 0
    and tab.count(css(".curtain")) == 0
}

test "Pause works while a key is being held down" {
  tab = open_muted()
  tab.key_down("a")
  wait(250ms)
  tab.click("Pause")
  tab.key_repeat("a")
  wait(500ms)
  expect tab.is_visible("Paused") and figures(tab)[1] == "0:00.2"
}

type Halt = pause | start_over | another_lunch | help | leaving

test "however play is halted, a key that's still down does nothing until it's pressed again" {
  set_time_limit(120s)
  (halt, key) = (each(Halt.all), each("left", "s"))
  tab = open_muted()
  tab.set_frame_rate(10)

  // This puts away Mute's tooltip, which would otherwise go while the page is being watched.
  tab.click(css("h1"))
  tab.key_down(key)
  wait(400ms)
  match halt {
    :pause => tab.click("Pause")
    :start_over => tab.click("Start over")
    :another_lunch => tab.click(css("nav .title", text: "The Pretzel"))
    :help => {
      tab.click("How to play")
      tab.click("Back to lunch")
    }
    :leaving => {
      tab.hide()
      tab.show()
    }
  }

  (halted, place) = (tab.screen(), cart_position(tab))
  for _ in 0..4 {
    tab.key_repeat(key)
    wait(100ms)
  }

  expect tab.screen() == halted and cart_position(tab) == place
  tab.key_up(key)
  hold(tab, key, 400ms)
  expect cart_position(tab) != place
}

type Absence = another_tab | another_page
type Hand = key | mouse | finger

test "however the player leaves, the lunch waits, and whatever was pushing the cart lets go" {
  set_time_limit(120s)
  (absence, hand) = (each(Absence.all), each(Hand.all))
  tab = open_muted()
  tab.set_frame_rate(10)
  wait(200ms)
  match hand {
    :key => tab.key_down("left")
    :mouse => {
      point_at(tab, vec2(-5500.0, 1300.0))
      tab.pointer_down()
    }
    :finger => touch(tab, vec2(-5500.0, 1300.0))
  }

  wait(300ms)
  left = (figures(tab), cart_position(tab))
  match absence {
    :another_tab => {
      tab.hide()
      tab.show()
    }
    :another_page => leave_the_page(tab, () => {})
  }

  wait(1s)
  expect tab.is_visible("Paused") and (figures(tab), cart_position(tab)) == left

  // The page has heard nothing lift, and yet the cart only coasts.
  tab.press("p")
  wait(2s)
  expect left.1.x > cart_position(tab).x > -2500.0 and tab.count(css(".tug")) == 0
}

test "a key's repeats don't interrupt its push" {
  tab = open_muted()
  tab.set_frame_rate(10)
  wait(200ms)
  hold(tab, "left", 600ms)
  steady = cart_position(tab)
  tab.click("Start over")
  tab.key_down("left")
  for _ in 0..6 {
    wait(100ms)
    tab.key_repeat("left")
  }

  expect cart_position(tab) == steady and steady != start
}
