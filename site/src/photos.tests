// Screenshots whose pixels a test can read, which is how it sees what the style sheets have done.
import test_tabs { BoundingBox, BrowserTab, role }
import vectors { vec2 }
import ./floor { Vector }

pub data Pixel { x: Int, y: Int }
pub data Rgb { r: Int, g: Int, b: Int }

// site/tools/read_screenshots.mjs answers this, and `stet test` starts it only with --scripts.
pub port Screenshots {
  colors_at(name: Str, pixels: [Pixel]) -> List<Rgb>
}

// Two colors that are under 10 apart look the same, and two that are over 60 apart plainly don't.
pub fn Rgb.distance(self, other: Rgb) -> F64 {
  F64((@r - other.r).pow(2) + (@g - other.g).pow(2) + (@b - other.b).pow(2)).sqrt()
}

pub type Photo { name: Text, room: BoundingBox }

// Tests run side by side, so each needs its own `name`.
pub fn photograph(tab: BrowserTab, name: Str) -> Photo {
  tab.screenshot(name)
  Photo { name, room: tab.bounding_box(role(:img, "The dining room")) }
}

pub fn Photo.at(self, x: F64, y: F64) -> Rgb {
  Screenshots.colors_at(@name, [Pixel { x: x.to_int_clamped(), y: y.to_int_clamped() }])[0]
}

// Where a square of the floor is on the screen, while the door is at the top.
pub fn Photo.box_round(self, place: Vector, reach: F64) -> BoundingBox {
  scale = @room.width / 13440.0
  corner = (place + vec2(6720.0 - reach, 1080.0 - reach)) * scale
  side = 2.0 * reach * scale
  BoundingBox { x: @room.x + corner.x, y: @room.y + corner.y, width: side, height: side }
}

pub fn Photo.on_floor(self, place: Vector) -> Rgb {
  spot = @box_round(place, 0.0)
  @at(spot.x, spot.y)
}

// Every pixel that's wholly inside the box.
pub fn Photo.within(self, box: BoundingBox) -> List<Rgb> {
  var pixels = List<Pixel>()
  for y in box.y.ceil().to_int_clamped()..(box.y + box.height).floor().to_int_clamped() {
    for x in box.x.ceil().to_int_clamped()..(box.x + box.width).floor().to_int_clamped() {
      pixels.push(Pixel { x, y })
    }
  }

  Screenshots.colors_at(@name, pixels)
}
