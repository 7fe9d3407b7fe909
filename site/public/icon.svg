<svg xmlns="http://www.w3.org/2000/svg" viewBox="-16 -16 32 32" fill="none">
  <circle r="16" fill="#faf4e6"/>
  <circle r="11.5" stroke="#1cc4ec" stroke-width="8" pathLength="24" stroke-dasharray="1"/>
  <circle r="7.5" stroke="#ff4aa8" stroke-width="8" pathLength="24" stroke-dasharray="1" stroke-dashoffset="1"/>
  <circle r="4.5" fill="#ffd814"/>
</svg>
