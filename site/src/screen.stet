// On a tall, narrow screen the room is turned on its side, with the door on the left.
import ./floor { Vector }

const tall_screen = "(max-width: 700px) and (orientation: portrait)"

pub var is_sideways = Window.matches_media(tall_screen)

task follow_window {
  loop {
    await Window.wait_for(["resize"])
    @is_sideways = Window.matches_media(tall_screen)
  }
}

pub fn to_room(on_screen: Vector) -> Vector {
  if @is_sideways { on_screen.perpendicular() } else { on_screen }
}

pub fn from_room(in_room: Vector) -> Vector {
  if @is_sideways { -in_room.perpendicular() } else { in_room }
}
