<svg xmlns="http://www.w3.org/2000/svg" viewBox="0 0 12 12">
  <rect width="12" height="12" fill="#faf3e6"/>
  <path d="M3 0L6 3L9 0V3H12L9 6L12 9H9V12L6 9L3 12V9H0L3 6L0 3H3Z" fill="#9c2a3a"/>
  <path d="M6 3L9 6L6 9L3 6Z" fill="#d9a441"/>
</svg>
