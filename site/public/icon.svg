<svg xmlns="http://www.w3.org/2000/svg" viewBox="0 0 32 32">
  <rect width="32" height="32" rx="7" fill="#2b1232"/>
  <path d="M5 11q11 13 22 0M16 18v6M10 16l-4 5M22 16l4 5" fill="none" stroke="#f2b63d" stroke-width="2.6" stroke-linecap="round"/>
</svg>
