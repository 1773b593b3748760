// Turns the screen's frames, which come at any rate, into the game's fixed ticks.
import ./game { ticks_per_second }

// A hidden tab gets no frames, so a longer gap than this counts as this long.
const longest_gap = 100.0

pub type Ticker { last_frame: F64, owed: F64 = 0.0 }

pub fn Ticker.new(now: F64) -> Ticker { Ticker { last_frame: now } }

// Frame times are in milliseconds. Rounding, where one might round down, keeps a 60 Hz screen at
// one tick a frame though its times wobble.
pub fn Ticker.ticks_due(edit self, now: F64, speed: F64 = 1.0) -> Int {
  @owed += min(now - @last_frame, longest_gap) * speed * F64(ticks_per_second) / 1000.0
  @last_frame = now
  due = @owed.round().to_int_clamped(low: 0)
  @owed -= F64(due)
  due
}

test "a second is sixty ticks on any screen" {
  rate = each(30, 60, 75, 144)
  var ticker = Ticker(0.0), ticks = 0
  for frame in 1..=rate { ticks += ticker.ticks_due(F64(frame) * 1000.0 / F64(rate)) }
  expect ticks == 60
}

test "a long gap between frames plays only a tenth of a second" {
  var ticker = Ticker(0.0)
  expect ticker.ticks_due(60_000.0) == 6
}
