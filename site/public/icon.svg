<svg xmlns="http://www.w3.org/2000/svg" viewBox="0 0 32 32">
  <circle cx="16" cy="16" r="15" fill="#e8a04c"/>
  <path d="M16 16a2 2 0 0 0-4 0a4.5 4.5 0 0 0 9 0a7 7 0 0 0-14 0a10 10 0 0 0 20 0" fill="none" stroke="#3a2110" stroke-width="2.4" stroke-linecap="round"/>
</svg>
