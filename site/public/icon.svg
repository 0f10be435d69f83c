<svg xmlns="http://www.w3.org/2000/svg" viewBox="0 0 32 32" fill="#f5c518" stroke="#35302c" stroke-width="2">
  <path d="M 4 22 a 12 14 0 0 1 24 0 Z"/>
  <rect x="13" y="5" width="6" height="12" rx="2"/>
  <rect x="1" y="21" width="30" height="5" rx="2.5"/>
</svg>
