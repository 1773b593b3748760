// The list of windings, pinned up like order tickets, from the door to the cart.
import icons { Icon }
import ./windings { Winding }
import ./wording { winding_text }

pub view Rail(list: [Winding]) {
  <div class="rail">
    <span class="rail-end"><Icon name={icons.door_open}/>"Door"</span>
    <ol aria-label="Windings, from the door to the cart">
      for i, winding in list key (i, winding) { <li><Tag winding={winding}/></li> }
    </ol>
    <span class="rail-end"><Icon name={icons.soup}/>"Cart"</span>
  </div>
}

pub view Tag(winding: Winding) {
  <span class="tag cloth-{winding.cloth.name}" role="img" aria-label={winding_text(winding)}>
    <Icon name={if winding.turn == :clockwise { icons.rotate_cw } else { icons.rotate_ccw }}/>
    <span class="name">{winding.cloth.title}</span>
  </span>
}
