import test_tabs { css, open_tab, role, wait }
import ./player { beside_ginger, figures, hold, open_muted, unwind }

data FakeSpeaker { allows_sound: Bool = true }

FakeSpeaker is Speaker {
  fn is_allowed(self) -> Bool { @allows_sound }
  fn ring(self, _frequencies: [F64], _seconds: F64) {}
}

with test_tabs, Speaker = FakeSpeaker {}

// What a listener would call each sound that has been rung.
fn heard() -> List<Text> {
  Speaker.ring.calls.map(call => match call.args.frequencies {
    [note] => if note < 100.0 { "thud" } else { "blip" }
    [first, second] => if first < second { "rising" } else { "falling" }
    else => "fanfare"
  })
}

test "a bump thuds, each undoing chimes, a win has a fanfare, and each customer a blip" {
  set_time_limit(120s)
  tab = open_tab("/")
  tab.set_frame_rate(10)
  wait(500ms)
  expect heard().is_empty()
  hold(tab, "up", 1s)
  expect heard() == ["thud"]
  unwind(tab)
  expect F64(heard().count(sound => sound == "thud")) == figures(tab)[2].to_float()
  wait(5s)
  expect heard().filter(sound => sound != "thud")
    == ["rising", "rising", "fanfare"] + List<Text>.filled(33, "blip")

  // Neither the replay nor a fresh lunch makes a sound.
  count = heard().size
  tab.click("Watch the replay")
  wait(8s)
  tab.click("Next lunch")
  wait(500ms)
  expect heard().size == count
}

test "a new winding has a falling note" {
  tab = open_tab("/")
  tab.set_frame_rate(10)
  tab.click(css("nav .title", text: "Second Helping"))
  hold(tab, "right", 2s)
  expect figures(tab)[0] == "5" and heard().filter(sound => sound != "thud") == ["falling"]
}

test "a fold that takes windings off chimes once" {
  set_time_limit(120s)
  tab = beside_ginger()
  tab.click(role(:button, "Unmute"))
  tab.press("f")
  wait(300ms)
  expect heard() == ["rising"]
}

test "serving now has the fanfare, just once" {
  set_time_limit(120s)
  tab = beside_ginger()
  tab.click(role(:button, "Unmute"))
  for key in ["n", "f", "n", "n"] { tab.press(key) }
  wait(300ms)
  expect heard() == ["rising", "fanfare", "blip", "blip", "blip"]
}

test "a muted game is silent until it's unmuted" {
  tab = open_muted()
  tab.set_frame_rate(10)
  hold(tab, "up", 1s)
  expect figures(tab)[2] == "1" and heard().is_empty()
  tab.click(role(:button, "Unmute"))
  hold(tab, "left", 3s)
  expect heard() == ["thud"]
}

test "muting is remembered" {
  tab = open_tab("/")
  tab.click("Mute")
  tab.reload()
  expect tab.is_visible("Unmute")
}

test "no note is left waiting for the browser to allow sound"
    with Speaker = FakeSpeaker { allows_sound: false } {
  tab = open_tab("/")
  tab.set_frame_rate(10)
  hold(tab, "up", 1s)
  expect figures(tab)[2] == "1" and heard().is_empty()
}
