.body { stroke: #3a221855; stroke-width: 20 }
.face { fill: none; stroke: #33201a; stroke-width: 22; stroke-linecap: round }
.ticket { fill: #fffdf6 }
text { fill: #4a2a1e; font: 700 130px var(--font-sans); text-anchor: middle; text-rendering: geometricPrecision }
.coat { fill: var(--tea) }
.cup { fill: #b9812f; stroke: #fff; stroke-width: 30 }
