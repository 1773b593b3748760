// The two carts. Each is drawn facing right, and then turned.
import ../cart { Cart, mounts }
import ../trail { Pose }
import ./svg { moved, turned }

pub view DumplingCart(dumplings: Cart, is_shaken: Bool) {
  <g
    class="cart"
    class.shaken={is_shaken}
    transform="{moved(dumplings.position)} {turned(dumplings.heading)}"
  >
    <circle class="halo" r="540"/>
    for i, mount in mounts key i {
      <g
        class="caster"
        transform="{moved(mount)} {turned(dumplings.casters[i] - dumplings.heading)}"
      >
        <rect x="-210" y="-55" width="260" height="110" rx="50"/>
        <path d="M 0 0 H -110"/>
      </g>
    }
    <path class="handle" d="M -320 -170 H -440 V 170 H -320"/>
    <rect class="tray" x="-350" y="-265" width="700" height="530" rx="120"/>
    <circle class="steamer" r="225"/>
    for degrees in [0, 120, 240] {
      <g transform="rotate({degrees}) translate(0 -105) scale(0.85)"><Dumpling/></g>
    }
  </g>
}

pub view Dumpling() {
  <path
    class="dumpling"
    d="M -105 35 Q -105 -50 -20 -70 L 0 -92 L 20 -70 Q 105 -50 105 35 Q 100 80 0 80 Q -100 80 -105 35 Z M 0 -60 V -15 M -25 -58 L -50 -20 M 25 -58 L 50 -20"
  />
}

pub view TeaCart(pose: Pose) {
  <g class="tea-cart" transform="{moved(pose.position)} {turned(pose.heading)}">
    <path class="wheels" d="M -220 -260 h 100 M 120 -260 h 100 M -220 260 h 100 M 120 260 h 100"/>
    <rect x="-320" y="-250" width="640" height="500" rx="130"/>
    <path class="spout" d="M 100 0 H 250 M -100 0 H -230"/>
    <circle class="pot" r="165"/>
    <circle class="lid" r="85"/>
    <circle class="lid" r="16"/>
  </g>
}
