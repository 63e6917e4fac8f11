<svg xmlns="http://www.w3.org/2000/svg" viewBox="0 0 32 32">
  <path d="M2 14C3 6 9 2 16 2s13 4 14 12c-9-4-19-4-28 0Z" fill="#45913d"/>
  <path d="M16 12c9 3 8 14 0 19-8-5-9-16 0-19Z" fill="#9a5a2e"/>
  <path d="M16 14c4 4 3 11 0 15-3-4-4-11 0-15Z" fill="none" stroke="#f0c98d"/>
</svg>
