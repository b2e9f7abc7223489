<svg xmlns="http://www.w3.org/2000/svg" viewBox="0 0 32 32">
  <rect width="32" height="32" rx="7" fill="#1c2f31"/>
  <circle cx="23" cy="12" r="3" fill="none" stroke="#fbf3e2" stroke-width="2"/>
  <path d="M6 7h17c0 8-3 12-8.5 12S6 15 6 7z" fill="#fbf3e2"/>
  <path d="M4 25q4 4 8 0t8 0 8 0" fill="none" stroke="#f4c430" stroke-width="2.5" stroke-linecap="round"/>
</svg>
