.street { fill: #5d6470 }
.paving { stroke: #545b66; stroke-width: 1200; stroke-dasharray: 30 870 }
.doormat { fill: #c9a266; stroke: #a9824a; stroke-width: 30 }
.wall { fill: none; stroke: #8c1f1a; stroke-width: 224 }
.trim { fill: none; stroke: #e8b44f; stroke-width: 26; stroke-dasharray: 260 90 40 90 }
.sign { fill: #f3e3c3; opacity: 0.75; font: 700 300px var(--font-heading); letter-spacing: 20px; text-anchor: middle }

.lantern { fill: #e5402f; stroke: #a52318; stroke-width: 18 }
.lantern .glow { fill: #ffcf6b; opacity: 0.35; stroke: none }
.lantern .cap { fill: #f2c261; stroke: none }

.stripe { fill: none; stroke: var(--cloth) }
.runner { stroke-width: 170; opacity: 0.2; transition: stroke-width 0.25s }
.stitches { stroke-width: 30; stroke-dasharray: 120 110; opacity: 0.7 }
.next .runner { stroke-width: 420 }
.next .stitches { opacity: 0 }
.arrows { stroke-width: 70; stroke-linecap: round; stroke-linejoin: round }

.shadow { fill: #5b3a1a; opacity: 0.22 }
.cloth { fill: var(--cloth) }
.hem { fill: none; stroke: #fff; opacity: 0.5; stroke-width: 16; stroke-dasharray: 50 40 }
.dish { fill: #f0dcb4; stroke: #fffaf0; stroke-width: 40 }
.table text { fill: #fff; font: 700 250px var(--font-heading); text-anchor: middle }

.in-reach { fill: var(--cloth); fill-opacity: 0.25; stroke: var(--cloth); stroke-width: 70 }
.folded { fill: var(--cloth); fill-opacity: 0.08; stroke: var(--cloth); stroke-opacity: 0.4; stroke-width: 30; stroke-dasharray: 90 86 }
