<svg xmlns="http://www.w3.org/2000/svg" viewBox="0 0 32 32">
  <circle cx="16" cy="16" r="15" fill="#0c3a36" stroke="#5fd39a" stroke-width="2"/>
  <g fill="#8fe070">
    <circle cx="16" cy="9.5" r="4.6"/>
    <circle cx="10.4" cy="19.3" r="4.6"/>
    <circle cx="21.6" cy="19.3" r="4.6"/>
  </g>
</svg>
