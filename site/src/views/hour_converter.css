.dial { width: min(100%, 24rem); justify-self: center; cursor: grab; touch-action: none; user-select: none }
.daylight { fill: light-dark(#fcefcb, #45361a) }
.darkness { fill: light-dark(#dbe2f1, #1b2338) }
.orbit { fill: none; stroke: var(--muted-foreground); stroke-opacity: 0.4; stroke-dasharray: 1 3 }
.hand { stroke: var(--primary-text); stroke-opacity: 0.2; stroke-width: 19; stroke-linecap: round }
.hub { fill: var(--primary-text) }
.sun { fill: #f0b020; stroke: #f0b02055; stroke-width: 9 }
.moon { fill: #9ba8c7; stroke: none }

text { fill: currentColor; text-anchor: middle; dominant-baseline: central }
.outer { font-size: 14px; font-weight: 700 }
.inner { font-size: 10px }

.readout { font-size: 1.4rem; font-weight: 700; text-align: center }
input { width: 100% }
