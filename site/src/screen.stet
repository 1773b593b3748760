// The shape of the window, which app.css also goes by.
import ./floor { Vector }

const small_screen = "(max-width: 900px), (max-height: 500px)"
const tall_screen = "(max-width: 700px) and (orientation: portrait)"

// On a small screen the receipt may be out of sight, so its figures move up to the masthead. The
// caption and the replay's controls close up too.
pub var is_small = Window.matches_media(small_screen)

// On a tall, narrow screen the room is turned on its side, with the door on the left.
pub var is_sideways = Window.matches_media(tall_screen)

task follow_window {
  loop {
    await Window.wait_for(["resize"])
    @is_small = Window.matches_media(small_screen)
    @is_sideways = Window.matches_media(tall_screen)
  }
}

pub fn to_room(on_screen: Vector) -> Vector {
  if @is_sideways { on_screen.perpendicular() } else { on_screen }
}

pub fn from_room(in_room: Vector) -> Vector {
  if @is_sideways { -in_room.perpendicular() } else { in_room }
}
