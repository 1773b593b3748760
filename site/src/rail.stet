// The list of windings, pinned up like order tickets, from the door to the cart.
import icons { Icon }
import ./game { Game, fold_seconds }
import ./windings { Removal, Winding }
import ./wording { winding_text }

// A winding that a fold has just taken off keeps its place while it shrinks, from 1 to nothing.
data Slot { winding: Winding, going: F64? = none }

pub view Rail(shown: Game) {
  live slots = slots_of(shown)
  live undoing = shown.fresh_undoing()

  // A pair that's canceling needs its room too.
  live row = @slots.map(slot => slot.winding)
    + (@undoing.map(((latest, _)) => with_opposite(latest.winding)) else [])

  <div class="rail">
    <span class="rail-end"><Icon name={icons.door_open}/><span>"Door"</span></span>
    <div class="track" class.over-three={@row.size > 3}>
      <ol aria-label="Windings, from the door to the cart">
        for i, slot in @slots key (i, slot.winding) {
          if slot.going is some(size) {
            <li class="going" aria-hidden="true" style.--size="{size}">
              <FittedTag row={@row} at={i}/>
            </li>
          } else {
            <li><FittedTag row={@row} at={i}/></li>
          }
        }
      </ol>
      <span class="slack">
        if @undoing is some((_, age)) { <Canceling row={@row} age={age}/> }
      </span>
    </div>
    <span class="rail-end"><Icon name={icons.soup}/><span>"Cart"</span></span>
  </div>
}

fn slots_of(shown: Game) -> List<Slot> {
  listed = shown.line.windings.list
  var slots = listed.map(winding => Slot { winding })
  (fold, age) = shown.fresh_fold() else return slots
  for at, winding in reverse fold.removal.before {
    if size_while_going(fold.removal, at, age) is some(size) {
      // The cart may have undone some of those that were kept.
      place = min(fold.removal.kept.count(kept => kept < at), listed.size)
      slots.insert(place, Slot { winding, going: size })
    }
  }

  slots
}

// The table's own windings go first, and then each pair in turn. This is none for a winding that
// was kept, or has gone.
fn size_while_going(removal: Removal, at: Int, age: F64) -> F64? {
  turn = if removal.folded.has(at) {
    0
  } else {
    1 + try removal.pairs.find_where(((first, second)) => at == first or at == second)
  }

  turns_gone = age / fold_seconds * F64(max(1 + removal.pairs.size, 3))
  size = 2.0 * (F64(turn + 1) - turns_gone)
  if size > 0.0 { min(size, 1.0) } else { none }
}

fn with_opposite(winding: Winding) -> List<Winding> {
  [winding, Winding { ..winding, turn: winding.turn.opposite() }]
}

// A winding's opposite slides up to it, and the two fade away together. They end the row.
view Canceling(row: [Winding], age: F64) {
  <span
    class="canceling"
    aria-hidden="true"
    style.column-gap="{max(3.0 - age * 9.0, 0.0)}rem"
    style.opacity="{min(2.5 - age * 2.5, 1.0)}"
  >
    <FittedTag row={row} at={row.size - 2}/>
    <FittedTag row={row} at={row.size - 1}/>
  </span>
}

// The rems that a tag takes up on the rail, with its whole name.
fn full_width(winding: Winding) -> F64 { 2.4 + 0.48 * F64(winding.cloth.title.size) }

// From these figures, rail.css works out whether there's room for this tag's name.
view FittedTag(row: [Winding], at: Int) {
  <Tag
    winding={row[at]}
    style.--earlier-tags="{at}"
    style.--full="{full_width(row[at])}rem"
    style.--full-from-here="{row[at..].sum(full_width)}rem"
  />
}

pub view Tag(winding: Winding, ...span) {
  live title = winding.cloth.title

  <span class="tag cloth-{winding.cloth.name}" role="img" aria-label={winding_text(winding)} ...>
    <Icon name={if winding.turn == :clockwise { icons.rotate_cw } else { icons.rotate_ccw }}/>
    <span class="name">{@title[..1]}<span class="rest">{@title[1..]}</span></span>
  </span>
}
