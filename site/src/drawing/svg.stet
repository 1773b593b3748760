// Pieces of SVG attributes. The picture's units are the floor's millimeters.
import ../floor { Vector }

pub fn pair(point: Vector) -> Text { "{point.x.to_fixed(0)} {point.y.to_fixed(0)}" }

pub fn moved(position: Vector) -> Text { "translate({pair(position)})" }

pub fn turned(angle: F64) -> Text { "rotate({angle.to_degrees().to_fixed(0)})" }

pub fn path_through(points: [Vector]) -> Text { "M " + points.map(pair).join(" L ") }
