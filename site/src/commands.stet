// The keyboard, apart from what controls.stet does with the keys that steer.
import widgets/shortcuts { Command, Listener }
import ./controls
import ./play
import ./replay

pub type Action = fold | serve_now | pause | start_over | help

pub const all: List<Command<Action>> = [
  Command { id: Action.fold, label: "Fold a table, in a banquet", keys: "f" },
  Command { id: Action.serve_now, label: "Serve now, once a fold has freed the line", keys: "n" },
  Command { id: Action.pause, label: "Pause or resume", keys: "p" },
  Command { id: Action.start_over, label: "Start this lunch over", keys: "r" },
  // On a Colemak keyboard R is where S would be, so it steers.
  Command { id: Action.start_over, label: "Start over, on any keyboard", keys: "backspace" },
  Command { id: Action.help, label: "Show this help", keys: "?" },
]

pub var shows_help = false
var listener = Listener()

// Nobody misses any of a lunch or a replay by reading the help.
tested claim if @shows_help {
  not replay.is_playing and (play.is_paused or play.current.phase != :unwinding)
}

pub fn open_help() {
  play.pause()
  replay.pause()
  @shows_help = true
}

pub fn close_help() { @shows_help = false }

pub fn press(event: KeyEvent) {
  // In a replay, the arrow keys belong to its slider.
  is_push = not replay.is_open and controls.is_steering(event)
  if is_push { event.prevent_default() }

  // A key repeats for as long as it's held, and that mustn't end a pause or start a new try.
  if event.repeat { return }
  if is_push {
    controls.hold_key(event)
    play.resume()
  } else if @listener.press(event, all) is some(chosen) {
    match chosen {
      :fold => play.fold()
      :serve_now => play.serve_now()
      :pause => if replay.is_open { replay.toggle() } else { play.toggle_pause() }
      :start_over => play.start_over()
      :help => open_help()
    }
  }
}
