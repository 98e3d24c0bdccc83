<svg xmlns="http://www.w3.org/2000/svg" viewBox="0 0 32 32">
  <rect width="32" height="32" rx="7" fill="#26221d"/>
  <g stroke-width="4" stroke-linecap="round">
    <path d="M8 9h7m6 0h3" stroke="#fff"/>
    <path d="M8 16h7" stroke="#4fd1a5"/>
    <path d="M8 23h16" stroke="#ffab5e"/>
  </g>
</svg>
