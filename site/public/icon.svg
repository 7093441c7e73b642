<svg xmlns="http://www.w3.org/2000/svg" viewBox="0 0 32 32" fill="none" stroke-linecap="round">
  <rect width="32" height="32" rx="7" fill="#1a2550"/>
  <path d="M23 6C23 16 9 16 9 26" stroke="#efe9da" stroke-width="3.5"/>
  <path d="M9 6C9 16 23 16 23 26" stroke="#1a2550" stroke-width="8"/>
  <path d="M9 6C9 16 23 16 23 26" stroke="#ffc233" stroke-width="4"/>
</svg>
