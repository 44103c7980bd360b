<svg xmlns="http://www.w3.org/2000/svg" viewBox="0 0 32 32">
  <rect width="32" height="32" rx="7" fill="#0d6e5f"/>
  <g fill="none" stroke="#e9c46a" stroke-width="2.5" stroke-linecap="round" stroke-linejoin="round">
    <circle cx="16" cy="16" r="10"/>
    <path d="m11.5 16.5 3 3 6-7"/>
  </g>
</svg>
