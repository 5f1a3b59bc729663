<svg xmlns="http://www.w3.org/2000/svg" viewBox="0 0 32 32">
  <rect width="32" height="32" rx="7" fill="#262238"/>
  <g fill="none" stroke-linecap="round" stroke-linejoin="round">
    <path d="M9 22 16 7l7 15" stroke="#12d0bd" stroke-width="3"/>
    <circle cx="9" cy="22" r="5" stroke="#fff7e3" stroke-width="2"/>
    <circle cx="23" cy="22" r="5" stroke="#fff7e3" stroke-width="2"/>
  </g>
  <circle cx="16" cy="7" r="3" fill="#ff6f91"/>
</svg>
