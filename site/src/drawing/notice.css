rect { fill: var(--night); stroke: var(--cloth); stroke-width: 70 }
text { fill: var(--paper); font: italic 700 480px var(--font-heading); text-anchor: middle }
