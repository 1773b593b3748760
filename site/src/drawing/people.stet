// Everyone's looks come from their number, so each can be followed by eye as the line moves.
import math { pi }
import ../floor { Vector }
import ../trail { Pose }
import ./carts { Dumpling }
import ./svg { moved, turned }

const skins: List<Literal> = ["#f7d5b5", "#e9b98c", "#c98f5f", "#f2c6a0", "#96603c"]

const hair_colors: List<Literal> = [
  "#2a2023", "#5b3a24", "#2a2023", "#d9d5d0", "#a8512a", "#3b2c2c", "#d9a648",
]

const hairstyles: List<Literal> = [
  "M -132 0 A 132 140 0 0 1 132 0 Q 70 -30 40 -75 Q -40 -20 -132 0 Z",
  "M -142 80 V 0 A 142 145 0 0 1 142 0 V 80 L 105 70 V -35 H -105 V 70 Z",
  "M -130 0 A 130 138 0 0 1 -40 -130 A 55 55 0 1 1 40 -130 A 130 138 0 0 1 130 0 Q 40 -30 0 -80 Q -40 -30 -130 0 Z",
  "M -125 10 A 55 55 0 0 1 -115 -85 A 60 60 0 0 1 -5 -135 A 65 65 0 0 1 115 -85 A 55 55 0 0 1 125 10 Q 0 -110 -125 10 Z",
]

pub view Customer(ticket: Int, pose: Pose) {
  <g class="customer" transform={moved(pose.position)}>
    <Body ticket={ticket} heading={pose.heading}/>
    <g class="upright">
      <Head number={ticket}/>
      <rect class="ticket" x="-105" y="75" width="210" height="145" rx="30"/>
      <text y="195">"{ticket}"</text>
    </g>
  </g>
}

pub view HappyDiner(ticket: Int, position: Vector) {
  <g class="diner" transform={moved(position)}>
    <g class="upright">
      <Body ticket={ticket} heading={pi / 2.0}/>
      <Head number={ticket}/>
      <g transform="translate(0 150)"><Dumpling/></g>
    </g>
  </g>
}

pub view TeaDrinker(number: Int, pose: Pose) {
  <g class="drinker" transform={moved(pose.position)}>
    <g transform={turned(pose.heading)}>
      <ellipse class="coat" rx="160" ry="215"/>
      <circle class="cup" cx="150" cy="150" r="55"/>
    </g>
    <g class="upright"><Head number={number * 7 + 3}/></g>
  </g>
}

view Body(ticket: Int, heading: F64) {
  <ellipse
    class="body"
    rx="150"
    ry="205"
    fill="hsl({ticket * 137 % 360} 58% 62%)"
    transform={turned(heading)}
  />
}

view Head(number: Int) {
  <g transform="translate(0 -55)">
    <circle r="125" fill={skins[number % skins.size]}/>
    <path d={hairstyles[number % hairstyles.size]} fill={hair_colors[number % hair_colors.size]}/>
    <path class="face" d="M -48 15 v 12 M 48 15 v 12 M -22 72 q 22 16 44 0"/>
  </g>
}
