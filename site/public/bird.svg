<svg xmlns="http://www.w3.org/2000/svg" viewBox="-10 -12 20 20">
  <rect x="-10" y="-12" width="20" height="20" rx="4" fill="#37204f"/>
  <path d="M-8 -2 L2 -0.6 L4.8 -3.2 L8.2 -1.4 L5.6 -0.8 L1.4 3.8 Z" fill="#cec7c0"/>
  <path d="M3.4 0.8 L-2.6 -9 L-3.8 1.4 L1 2.8 Z" fill="#fff6e3"/>
</svg>
