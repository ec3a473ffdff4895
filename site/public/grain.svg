<svg xmlns="http://www.w3.org/2000/svg" width="240" height="240">
  <filter id="fibres" x="0" y="0" width="100%" height="100%">
    <feTurbulence type="fractalNoise" baseFrequency="0.55 0.8" numOctaves="3" stitchTiles="stitch"/>
    <feColorMatrix values="3 0 0 0 -1.2  3 0 0 0 -1.2  3 0 0 0 -1.2  0 0 0 0 0.04"/>
  </filter>
  <rect width="240" height="240" filter="url(#fibres)"/>
</svg>
