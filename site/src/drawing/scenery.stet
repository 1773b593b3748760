// The parts of the restaurant that stand still.
import ../cart { angle_of }
import ../floor { Table, depth, half_width, table_radius }
import ../game { reach }
import ../windings { Turn }
import ./svg { moved, turned }

pub view Floor() {
  <defs>
    <pattern id="tiles" width="1000" height="1000" patternUnits="userSpaceOnUse">
      <rect width="1000" height="1000" fill="#f3e3c3"/>
      <path d="M 500 0 L 1000 500 L 500 1000 L 0 500 Z" fill="#eedbb6"/>
    </pattern>
    <radialGradient id="daylight" cx="0" cy="0" r="7000" gradientUnits="userSpaceOnUse">
      <stop offset="0" stop-color="#fffdf2" stop-opacity="0.95"/>
      <stop offset="1" stop-color="#fffdf2" stop-opacity="0"/>
    </radialGradient>
    <clipPath id="indoors"><rect x={-half_width} width={2 * half_width} height={depth}/></clipPath>
  </defs>
  <rect x={-half_width} width={2 * half_width} height={depth} fill="url(#tiles)"/>
  <rect x={-half_width} width={2 * half_width} height={depth} fill="url(#daylight)"/>
}

pub view Walls() {
  live outline =
    "M 560 -110 H {half_width + 110} V {depth + 110} H {-half_width - 110} V -110 H -560"

  <rect class="street" x="-7000" y="-1200" width="14000" height="1200"/>
  <path class="paving" d="M -7000 -600 H 7000"/>
  <rect class="doormat" x="-480" y="-230" width="960" height="520" rx="70"/>
  <path class="wall" d={@outline}/>
  <path class="trim" d={@outline}/>
  for x in [-760, 760] {
    <g class="lantern" transform="translate({x} -110)">
      <circle class="glow" r="330"/>
      <circle r="215"/>
      <ellipse rx="120" ry="215"/>
      <circle class="cap" r="60"/>
    </g>
  }
  <text class="sign" x="-3700" y="-520">"LUCKY KNOT DUMPLINGS"</text>
}

// If the player should cross this stripe next, arrows on it show which way.
pub view Stripe(table: Table, to_cross: Turn?) {
  live center = table.center.vector()

  <g
    class="stripe cloth-{table.cloth.name}"
    class.next={to_cross is not none}
    transform="{moved(@center)} {turned(angle_of(@center))}"
  >
    <path class="runner" d="M 0 0 H 6000"/>
    <path class="stitches" d="M 0 0 H 6000"/>
    if to_cross is some(turn) {
      <g class="arrows {turn.name}" transform="scale(1 {if turn == :clockwise { 1 } else { -1 }})">
        for x in 900..6000 by 600 { <path d="M {x - 130} -60 l 130 130 l 130 -130"/> }
      </g>
    }
  </g>
}

pub view DiningTable(table: Table) {
  <g class="table cloth-{table.cloth.name}" transform={moved(table.center.vector())}>
    <circle class="shadow" cy="60" r={table_radius + 20}/>
    <circle class="cloth" r={table_radius}/>
    <circle class="hem" r={table_radius - 45}/>
    <g class="upright">
      for degrees in [55, 90, 125, 235, 270, 305] {
        <circle class="dish" transform="rotate({degrees})" cx="365" r="68"/>
      }
      <text y="85">{table.cloth.title}</text>
    </g>
  </g>
}

// This rings the table that a fold would take, as far out as the cart can be.
pub view ReachMark(table: Table) {
  <circle
    class="in-reach cloth-{table.cloth.name}"
    transform={moved(table.center.vector())}
    r={reach}
  />
}

pub view FoldedMark(table: Table) {
  <circle
    class="folded cloth-{table.cloth.name}"
    transform={moved(table.center.vector())}
    r={table_radius}
  />
}
