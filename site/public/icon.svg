<svg xmlns="http://www.w3.org/2000/svg" viewBox="-16 -16 32 32">
  <circle r="16" fill="#1b4a73"/>
  <g stroke-width="5" stroke-linecap="round">
    <path d="M0 0 11 -2M0 0 6 9.5M0 0 -7 9M0 0 -10.5 -4" stroke="#e6c795"/>
    <path d="M0 0V-11" stroke="#e2573a"/>
  </g>
  <circle r="4.5" fill="#e0b04a" stroke="#2a1d14"/>
</svg>
