// What stops a lunch or a replay, and what carries it on: Pause, the help, and leaving the page.
import test_tabs { css, open_tab, role, wait }
import vectors { vec2 }
import ./player {
  cart_position, drive_figure_eight, figures, hold, leave_the_page, open_lunch, open_muted,
  open_replay, point_at, position_of, replay_clock, touch,
}

with test_tabs

test "pausing stops the clock and both carts, and a push carries on" {
  tab = open_tab("/")
  hold(tab, "left", 550ms)
  tab.click("Pause")
  before = (cart_position(tab), position_of(tab, css(".tea-cart")))
  wait(1s)
  expect (cart_position(tab), position_of(tab, css(".tea-cart"))) == before
  expect tab.is_visible("Paused") and figures(tab)[1] == "0:00.5"
  hold(tab, "left", 520ms)
  expect not tab.is_visible("Paused") and figures(tab)[1] == "0:01.0"
}

test "a right click on the floor leaves a lunch paused, and a left click carries on" {
  set_time_limit(120s)
  tab = open_lunch("Figure Eight")
  hold(tab, "left", 500ms)
  tab.press("p")
  tab.right_click(role(:img, "The dining room"))
  wait(1s)
  expect tab.is_visible("Paused") and figures(tab)[1] == "0:00.5"
  tab.click(role(:img, "The dining room"))
  wait(1s)
  expect not tab.is_visible("Paused") and figures(tab)[1] == "0:01.5"
}

test "Pause works while a key is being held down" {
  tab = open_muted()
  tab.key_down("a")
  wait(250ms)
  tab.click("Pause")
  tab.key_repeat("a")
  wait(500ms)
  expect tab.is_visible("Paused") and figures(tab)[1] == "0:00.2"
}

test "the help pauses the game, and a key that's let go behind it doesn't stick" {
  tab = open_tab("/")
  tab.key_down("left")
  wait(250ms)
  tab.click("How to play")
  tab.key_up("left")
  wait(1s)
  tab.click("Back to lunch")
  expect tab.is_visible("Paused") and figures(tab)[1] == "0:00.2"
  tab.click("Resume")
  wait(2s)
  expect cart_position(tab).x > -2000.0
}

test "starting over lets go of a key that's still held" {
  set_time_limit(120s)
  tab = open_tab("/")
  tab.key_down("up")
  wait(1s)
  tab.click("Start over")
  wait(500ms)
  expect figures(tab) == ["2", "0:00.0", "0"] and cart_position(tab) == vec2(-1300.0, 1300.0)
}

type Halt = pause | start_over | another_lunch | help | leaving

test "however play is halted, a key that's still down does nothing until it's pressed again" {
  set_time_limit(120s)
  (halt, key) = (each(Halt.all), each("left", "s"))
  tab = open_muted()
  tab.set_frame_rate(10)

  // This puts away Mute's tooltip, which would otherwise go while the page is being watched.
  tab.click(css("h1"))
  tab.key_down(key)
  wait(400ms)
  match halt {
    :pause => tab.click("Pause")
    :start_over => tab.click("Start over")
    :another_lunch => tab.click(css("nav .title", text: "The Pretzel"))
    :help => {
      tab.click("How to play")
      tab.click("Back to lunch")
    }
    :leaving => {
      tab.hide()
      tab.show()
    }
  }

  (halted, place) = (tab.screen(), cart_position(tab))
  for _ in 0..4 {
    tab.key_repeat(key)
    wait(100ms)
  }

  expect tab.screen() == halted and cart_position(tab) == place
  tab.key_up(key)
  hold(tab, key, 400ms)
  expect cart_position(tab) != place
}

test "leaving the tab pauses the game, and lets go of the keys" {
  tab = open_tab("/")
  tab.key_down("left")
  wait(250ms)
  tab.hide()
  tab.show()
  tab.click("Resume")
  wait(2s)
  expect cart_position(tab).x > -2000.0
}

test "going to another page and coming Back pauses the lunch, and lets go of the key" {
  set_time_limit(120s)
  tab = open_lunch("Cloverleaf")
  tab.key_down("right")
  wait(500ms)
  left_at = cart_position(tab)
  leave_the_page(tab, () => tab.key_up("right"))
  wait(2s)
  expect figures(tab) == ["5", "0:00.5", "0"] and tab.is_visible("Paused")
  expect cart_position(tab) == left_at

  tab.press("p")
  wait(2s)
  stopped = cart_position(tab)
  wait(1s)
  expect cart_position(tab) == stopped and 0.0 < stopped.x - left_at.x < 1200.0
  expect figures(tab)[1] is "0:03.4" | "0:03.5"
}

type Absence = another_tab | another_page
type Hand = key | mouse | finger

test "however the player leaves, the lunch waits, and whatever was pushing the cart lets go" {
  set_time_limit(120s)
  (absence, hand) = (each(Absence.all), each(Hand.all))
  tab = open_muted()
  tab.set_frame_rate(10)
  wait(200ms)
  match hand {
    :key => tab.key_down("left")
    :mouse => {
      point_at(tab, vec2(-5500.0, 1300.0))
      tab.pointer_down()
    }
    :finger => touch(tab, vec2(-5500.0, 1300.0))
  }

  wait(300ms)
  left = (figures(tab), cart_position(tab))
  match absence {
    :another_tab => {
      tab.hide()
      tab.show()
    }
    :another_page => leave_the_page(tab, () => {})
  }

  wait(1s)
  expect tab.is_visible("Paused") and (figures(tab), cart_position(tab)) == left

  // The page has heard nothing lift, and yet the cart only coasts.
  tab.press("p")
  wait(2s)
  expect left.1.x > cart_position(tab).x > -2500.0 and tab.count(css(".tug")) == 0
}

test "P pauses the replay, and the keys that steer leave it alone" {
  set_time_limit(120s)
  tab = open_replay()
  wait(500ms)
  tab.press("p")
  (paused_at, place) = (replay_clock(tab), cart_position(tab))
  hold(tab, "a", 500ms)
  expect paused_at > 0 and replay_clock(tab) == paused_at and cart_position(tab) == place
  tab.press("p")
  wait(500ms)
  expect replay_clock(tab) > paused_at
}

test "the help pauses the replay, which stays paused until P is pressed" {
  set_time_limit(120s)
  tab = open_replay()
  wait(1s)
  tab.press("?")
  paused_at = replay_clock(tab)
  wait(8s)
  expect paused_at > 0 and replay_clock(tab) == paused_at
  tab.click("Back to lunch")
  wait(2s)
  expect replay_clock(tab) == paused_at
  tab.press("p")
  wait(300ms)
  expect paused_at < replay_clock(tab) <= paused_at + 45
}

type Motion = playing | sent_to_an_undoing | paused | dragged

test "however the replay is moving, it stands still from when the help opens until it's played" {
  set_time_limit(120s)
  (motion, is_by_key) = each(
    (Motion.playing, false),
    (Motion.sent_to_an_undoing, false),
    (Motion.sent_to_an_undoing, true),
    (Motion.paused, true),
    (Motion.dragged, true),
  )
  tab = open_muted()
  drive_figure_eight(tab)
  tab.click("Watch the replay")
  wait(500ms)
  match motion {
    :playing => {}
    :sent_to_an_undoing => tab.click(css(".replay .cloth-chili"))
    :paused => tab.press("p")
    :dragged => {
      tab.point_at("Replay time", 50.0, 8.0)
      tab.pointer_down()
    }
  }

  if is_by_key { tab.press("?") } else { tab.click("How to play") }
  still = (replay_clock(tab), figures(tab), cart_position(tab))

  // A browser goes on dragging a slider that a dialog has covered.
  if motion == :dragged {
    tab.point_at(css("dialog"), -100.0, 400.0)
    tab.pointer_up()
  }

  tab.press("p")
  wait(1s)
  expect tab.is_visible("These cancel.")
  expect (replay_clock(tab), figures(tab), cart_position(tab)) == still
  tab.press("escape")
  wait(1s)
  expect (replay_clock(tab), figures(tab), cart_position(tab)) == still
  tab.click("Play the replay")
  wait(300ms)
  expect still.0 < replay_clock(tab) <= still.0 + 45
}

test "leaving the window pauses the replay, which stays paused until it's played" {
  set_time_limit(120s)
  tab = open_replay()
  wait(500ms)
  paused_at = replay_clock(tab)
  tab.hide()
  tab.show()
  wait(1s)
  expect paused_at > 0 and replay_clock(tab) == paused_at
  tab.click("Play the replay")
  wait(300ms)
  expect paused_at < replay_clock(tab) <= paused_at + 45
}

test "going to another page and coming Back pauses the replay, and P carries on from there" {
  set_time_limit(120s)
  tab = open_muted()
  drive_figure_eight(tab)
  tab.click("Watch the replay")
  wait(1s)
  left_at = replay_clock(tab)
  leave_the_page(tab, () => {})
  wait(2s)
  expect left_at > 0 and replay_clock(tab) == left_at
  tab.press("p")
  wait(300ms)
  expect left_at < replay_clock(tab) <= left_at + 45
}
