<svg xmlns="http://www.w3.org/2000/svg" viewBox="0 0 32 32" fill="none" stroke-width="3" stroke-linecap="round">
  <rect width="32" height="32" rx="7" fill="#0c1033"/>
  <path d="M19 27C26 18 18 11 8 14" stroke="#ff5c93"/>
  <path d="M17 6h9" stroke="#4fe0e8"/>
</svg>
