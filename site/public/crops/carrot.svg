<svg xmlns="http://www.w3.org/2000/svg" viewBox="0 0 64 64" fill="none" stroke-linecap="round" stroke-linejoin="round">
  <path d="M43 21l1-16M43 21L56 8M43 21l16-1" stroke="#4c9f45" stroke-width="6"/>
  <path d="M30 19c9-9 24 6 15 15C35 44 20 54 8 59c-3 1-4-1-3-3 5-12 15-27 25-37z" fill="#f0822a"/>
  <path d="M27 25l6 6M33 42l-5-5M17 39l4 4" stroke="#c95f14" stroke-width="2.5"/>
</svg>
