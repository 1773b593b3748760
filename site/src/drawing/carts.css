.halo { fill: #ffc93c; fill-opacity: 0.35; stroke: #fff; stroke-width: 26; transition: fill 0.2s }
.shaken .halo { fill: #ff2a1a }
.caster rect { fill: #2b2326 }
.caster path { stroke: #cfd3d8; stroke-width: 36; stroke-linecap: round }
.handle { fill: none; stroke: #5b4636; stroke-width: 50; stroke-linejoin: round }
.tray { fill: #d22f22; stroke: #7d1711; stroke-width: 30 }
.steamer { fill: #8fb45c; stroke: #ecc277; stroke-width: 50 }
.dumpling { fill: #fffaf0; stroke: #b98f58; stroke-width: 13; stroke-linecap: round; stroke-linejoin: round }

.tea-cart rect { fill: var(--tea); stroke: #12232b; stroke-width: 30 }
.wheels { stroke: #2b2326; stroke-width: 100; stroke-linecap: round }
.spout { stroke: #f4f8fb; stroke-width: 65; stroke-linecap: round }
.pot { fill: #f4f8fb }
.lid { fill: none; stroke: #3d77b8; stroke-width: 26 }
