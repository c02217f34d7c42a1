<svg xmlns="http://www.w3.org/2000/svg" viewBox="0 0 32 32">
  <rect width="32" height="32" rx="7" fill="#10322d"/>
  <path d="M27 7C14 4 6 11 6 18a8 8 0 0 0 16 0a5 5 0 0 0-10 0a2.5 2.5 0 0 0 5 0" fill="none" stroke="#b5e35c" stroke-width="3" stroke-linecap="round"/>
</svg>
