path { fill: none; stroke-linecap: round; stroke-linejoin: round }
.ribbon, .edge { stroke: #4a130e; stroke-width: 150 }
.ribbon { transition: stroke 0.4s, stroke-width 0.4s }
.ribbon.straight { stroke: #ffc93c; stroke-width: 300 }
.ribbon.empty { stroke: #ffc93c40 }

/* An edge stops short, so as not to cut the strand before it. The ribbon fills in the joints. */
.edge { stroke-linecap: butt }
.core { stroke-width: 90 }

.tea-route { stroke: var(--tea); opacity: 0.3; stroke-width: 50; stroke-dasharray: 0 190 }
.tea-ribbon { stroke: var(--tea); opacity: 0.3; stroke-width: 540 }
.way-back { stroke: #ffc93c; opacity: 0.5; stroke-width: 600 }

.burst circle { fill: none; stroke: var(--cloth); stroke-linecap: round }
