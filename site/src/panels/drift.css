svg { display: block; width: 100%; max-width: 18rem; margin-inline: auto }
line { stroke: var(--vermilion); stroke-width: 1.5; stroke-dasharray: 3 3 }
circle { fill: var(--vermilion) }
text { fill: white; font-size: 10px; font-weight: 700; text-anchor: middle }

polyline {
  fill: none;
  stroke: #d3b672;
  stroke-width: 5;
  stroke-linecap: round;
  stroke-linejoin: round;
}
