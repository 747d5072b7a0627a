<svg xmlns="http://www.w3.org/2000/svg" viewBox="-16 -16 32 32" fill="none" stroke="#2f7d3b">
  <circle r="8.5" stroke-width="7"/>
  <circle r="13" stroke-width="5" pathLength="16" stroke-dasharray="1"/>
</svg>
