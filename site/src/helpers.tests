import ./windings { Cloth, Winding }

pub fn cw(cloth: Cloth) -> Winding { Winding { cloth, turn: :clockwise } }
pub fn ccw(cloth: Cloth) -> Winding { Winding { cloth, turn: :counterclockwise } }
