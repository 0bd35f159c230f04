<svg xmlns="http://www.w3.org/2000/svg" viewBox="0 0 32 32">
  <path d="M3 2l9 7h8l9-7v14l3 2-3 2 2 4-4 1c-5 7-17 7-22 0l-4-1 2-4-3-2 3-2z" fill="#f6a44f"/>
  <circle cx="10.5" cy="18" r="2.5" fill="#35222a"/>
  <circle cx="21.5" cy="18" r="2.5" fill="#35222a"/>
  <path d="M13 22h6l-3 4z" fill="#c8455a"/>
</svg>
