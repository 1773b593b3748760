// The picture of the room, which is also where the pointer pushes the cart.
import vectors { vec2 }
import ./controls
import ./drawing/notice { Notice }
import ./drawing/scene { Scene }
import ./drawing/svg { moved, path_through }
import ./floor { Vector }
import ./play
import ./replay
import ./screen

// The picture takes in the walls and the street.
const picture_width = 13440.0
const picture_height = 9300.0

// app.css sizes the picture by this, which is its shape before any turning.
pub const picture_shape = picture_width / picture_height

live corner = across_and_down(-picture_width / 2.0, -1080.0)
live size = across_and_down(picture_width, picture_height)

fn across_and_down(x: F64, y: F64) -> Vector {
  if screen.is_sideways { vec2(y, x) } else { vec2(x, y) }
}

fn place_of(event: PointerEvent) -> Vector {
  screen.to_room(@corner + vec2(event.x, event.y) * (@size.x / event.width))
}

fn take_hold(event: PointerEvent) {
  if event.button != 0 or not play.can_steer { return }
  controls.hold_pointer(event.id, place_of(event))
  play.resume()
}

pub view Stage() {
  <div class="stage">
    <svg
      viewBox="{@corner.x} {@corner.y} {@size.x} {@size.y}"
      role="img"
      aria-label="The dining room"
      class.steerable={play.can_steer}
      on.pointerdown={take_hold(event)}
      on.pointermove={controls.move_pointer(event.id, place_of(event))}
      on.pointerup={controls.release_pointer(event.id)}
      on.pointercancel={controls.release_pointer(event.id)}
      on.contextmenu={event.prevent_default()}
    >
      <g class.sideways={screen.is_sideways}>
        <Scene shown={replay.shown}/>
        if play.can_steer and controls.grip is some(grip) {
          <Tug from={play.current.cart.position} to={grip.place}/>
        }
      </g>
      // This one follows the cart, since it lasts too long to be left where it could hide it.
      if replay.shown.fresh_fold() is some((fold, age)) {
        <Notice
          words="{fold.removal.count()} gone!"
          cloth={fold.table.cloth}
          place={screen.from_room(replay.shown.cart.position)}
          age={age}
          corner={@corner}
          size={@size}
        />
      }
      if replay.shown.fresh_undoing() is some((undoing, age)) {
        <Notice
          words="Undone!"
          cloth={undoing.winding.cloth}
          place={screen.from_room(undoing.place)}
          age={age}
          corner={@corner}
          size={@size}
        />
      }
    </svg>
    if play.is_paused {
      <p class="curtain"><strong>"Paused"</strong>"Push the cart to carry on."</p>
    }
    if play.current.phase == :closed { <p class="curtain"><strong>"Closed"</strong></p> }
  </div>
}

view Tug(from: Vector, to: Vector) {
  <g class="tug"><path d={path_through([from, to])}/><circle r="170" transform={moved(to)}/></g>
}
