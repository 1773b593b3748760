// The list of windings, pinned up like order tickets, from the door to the cart.
import icons { Icon }
import ./game { Game }
import ./windings { Winding }
import ./wording { winding_text }

pub view Rail(shown: Game) {
  live listed = shown.line.windings.list
  live undoing = shown.fresh_undoing()

  // A pair that's canceling needs its room too.
  live row = @listed + (@undoing.map(((latest, _)) => with_opposite(latest.winding)) else [])

  <div class="rail">
    <span class="rail-end"><Icon name={icons.door_open}/><span>"Door"</span></span>
    <div class="track" class.over-three={@row.size > 3}>
      <ol aria-label="Windings, from the door to the cart">
        for i, winding in @listed key (i, winding) {
          <li><FittedTag row={@row} at={i}/></li>
        }
      </ol>
      <span class="slack">
        if @undoing is some((_, age)) { <Canceling row={@row} age={age}/> }
      </span>
    </div>
    <span class="rail-end"><Icon name={icons.soup}/><span>"Cart"</span></span>
  </div>
}

fn with_opposite(winding: Winding) -> List<Winding> {
  [winding, Winding { ..winding, turn: winding.turn.opposite() }]
}

// A winding's opposite slides up to it, and the two fade away together. They end the row.
view Canceling(row: [Winding], age: F64) {
  <span
    class="canceling"
    aria-hidden="true"
    style.column-gap="{max(3.0 - age * 9.0, 0.0)}rem"
    style.opacity="{min(2.5 - age * 2.5, 1.0)}"
  >
    <FittedTag row={row} at={row.size - 2}/>
    <FittedTag row={row} at={row.size - 1}/>
  </span>
}

// The rems that a tag takes up on the rail, with its whole name.
fn full_width(winding: Winding) -> F64 { 2.4 + 0.48 * F64(winding.cloth.title.size) }

// From these figures, rail.css works out whether there's room for this tag's name.
view FittedTag(row: [Winding], at: Int) {
  <Tag
    winding={row[at]}
    style.--earlier-tags="{at}"
    style.--full="{full_width(row[at])}rem"
    style.--full-from-here="{row[at..].sum(full_width)}rem"
  />
}

pub view Tag(winding: Winding, ...span) {
  live title = winding.cloth.title

  <span class="tag cloth-{winding.cloth.name}" role="img" aria-label={winding_text(winding)} ...>
    <Icon name={if winding.turn == :clockwise { icons.rotate_cw } else { icons.rotate_ccw }}/>
    <span class="name">{@title[..1]}<span class="rest">{@title[1..]}</span></span>
  </span>
}
