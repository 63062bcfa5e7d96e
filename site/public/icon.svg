<svg xmlns="http://www.w3.org/2000/svg" viewBox="0 0 32 32">
  <rect width="32" height="32" rx="7" fill="#1f5f55"/>
  <circle cx="16" cy="16" r="9" fill="none" stroke="#fff" stroke-width="2"/>
  <path d="M16 16V7a9 9 0 1 1-9 9z" fill="#fff"/>
</svg>
