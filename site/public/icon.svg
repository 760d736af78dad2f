<svg xmlns="http://www.w3.org/2000/svg" viewBox="0 0 32 32">
  <rect width="32" height="32" rx="8" fill="#27604a"/>
  <path d="M7 7q8 0 8 7v11H6" fill="none" stroke="#fff" stroke-width="2.4" stroke-linecap="round" stroke-linejoin="round"/>
  <path d="M23 15c2 0 4 4 4 7a4 4 0 0 1-8 0c0-3 2-7 4-7" fill="#f4dfae"/>
</svg>
