// The list of windings, pinned up like order tickets, from the door to the cart.
import icons { Icon }
import ./game { Game }
import ./windings { Winding }
import ./wording { winding_text }

pub view Rail(shown: Game) {
  <div class="rail">
    <span class="rail-end"><Icon name={icons.door_open}/><span>"Door"</span></span>
    <ol aria-label="Windings, from the door to the cart">
      for i, winding in shown.line.windings.list key (i, winding) {
        <li><Tag winding={winding}/></li>
      }
    </ol>
    <span class="slack">
      if shown.fresh_undoing() is some((undoing, age)) {
        <Canceling winding={undoing.winding} age={age}/>
      }
    </span>
    <span class="rail-end"><Icon name={icons.soup}/><span>"Cart"</span></span>
  </div>
}

// A winding's opposite slides up to it, and the two fade away together.
view Canceling(winding: Winding, age: F64) {
  <span
    class="canceling"
    aria-hidden="true"
    style.column-gap="{max(3.0 - age * 9.0, 0.0)}rem"
    style.opacity="{min(2.5 - age * 2.5, 1.0)}"
  >
    <Tag winding={winding}/>
    <Tag winding={Winding { ..winding, turn: winding.turn.opposite() }}/>
  </span>
}

pub view Tag(winding: Winding) {
  <span class="tag cloth-{winding.cloth.name}" role="img" aria-label={winding_text(winding)}>
    <Icon name={if winding.turn == :clockwise { icons.rotate_cw } else { icons.rotate_ccw }}/>
    <span class="name">{winding.cloth.title}</span>
  </span>
}
