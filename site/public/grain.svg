<svg xmlns="http://www.w3.org/2000/svg" width="240" height="240">
  <filter id="grain" x="0" y="0" width="1" height="1">
    <feTurbulence type="fractalNoise" baseFrequency="0.8" numOctaves="2" stitchTiles="stitch"/>
    <feColorMatrix values="0 0 0 0 0.1  0 0 0 0 0.06  0 0 0 0 0  0.3 0 0 0 -0.1"/>
  </filter>
  <rect width="240" height="240" filter="url(#grain)"/>
</svg>
