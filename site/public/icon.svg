<svg xmlns="http://www.w3.org/2000/svg" viewBox="0 0 32 32">
  <rect width="32" height="32" rx="7" fill="#1b1917"/>
  <path d="M8 6v20M16 6v20M24 6v20" stroke="#6b645d" stroke-width="2" stroke-linecap="round"/>
  <rect x="4.5" y="8" width="7" height="5" rx="1" fill="#ff9f80"/>
  <rect x="12.5" y="14" width="7" height="5" rx="1" fill="#ffd45e"/>
  <rect x="20.5" y="20" width="7" height="5" rx="1" fill="#86cbff"/>
</svg>
