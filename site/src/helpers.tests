import ./floor { Across, Down, Point }
import ./windings { Cloth, Winding }

pub fn cw(cloth: Cloth) -> Winding { Winding { cloth, turn: :clockwise } }
pub fn ccw(cloth: Cloth) -> Winding { Winding { cloth, turn: :counterclockwise } }

pub fn at(x: Across, y: Down) -> Point { Point { x, y } }
