<svg xmlns="http://www.w3.org/2000/svg" viewBox="0 0 600 600">
  <filter id="grain" color-interpolation-filters="sRGB">
    <feTurbulence type="fractalNoise" baseFrequency="0.55" numOctaves="2"/>
    <feColorMatrix values="0 0 0 0 0.98  0 0 0 0 0.95  0 0 0 0 0.89  1.5 0 0 0 -0.86"/>
  </filter>
  <rect width="600" height="600" filter="url(#grain)"/>
</svg>
