.stage { position: relative; border-radius: 14px; overflow: hidden; box-shadow: 0 12px 40px #0008 }
svg { display: block; width: 100%; user-select: none; -webkit-user-select: none }
.steerable { cursor: crosshair; touch-action: none }

.tug { fill: none; stroke: #7d1711; stroke-width: 40; stroke-linecap: round; opacity: 0.55 }
.tug path { stroke-dasharray: 10 110 }

.curtain {
  position: absolute;
  inset: 0;
  display: grid;
  place-content: center;
  max-width: none;
  margin: 0;
  text-align: center;
  background: #231517b0;
  pointer-events: none;
}

.curtain strong { font: 700 2.5rem var(--font-heading) }
