// The words that mark an undoing or a fold. They have a solid plate, so they can be read anywhere.
import vectors { vec2 }
import ../floor { Vector }
import ../windings { Cloth }
import ./svg { moved }

const plate = vec2(2200.0, 700.0)
const margin = 60.0

// The plate rises from above `place`, but stays inside a picture that has this corner and size.
fn plate_center(place: Vector, age: F64, corner: Vector, size: Vector) -> Vector {
  reach = plate / 2.0 + vec2(margin, margin)
  vec2(
    place.x.clamp(corner.x + reach.x, corner.x + size.x - reach.x),
    max(place.y - 900.0 - 300.0 * age, corner.y + reach.y),
  )
}

pub view Notice(words: Str, cloth: Cloth, place: Vector, age: F64, corner: Vector, size: Vector) {
  <g class="notice cloth-{cloth.name}" transform={moved(plate_center(place, age, corner, size))}>
    <rect x={-plate.x / 2.0} y={-plate.y / 2.0} width={plate.x} height={plate.y} rx="200"/>
    <text y="165" textLength="1750" lengthAdjust="spacingAndGlyphs">{words}</text>
  </g>
}
