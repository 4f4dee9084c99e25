<svg xmlns="http://www.w3.org/2000/svg" viewBox="0 0 64 64" fill="none" stroke-linecap="round" stroke-linejoin="round">
  <path d="M52 13c0-4 2-7 6-8" stroke="#4a8f35" stroke-width="3.5"/>
  <path d="M53 10C30 12 10 30 5 58c30-1 52-20 48-48z" fill="#69b043"/>
  <path d="M49 15C32 20 17 34 11 53c20-5 35-19 38-38z" fill="#2f6f2e"/>
  <g fill="#b4e07a"><circle cx="21" cy="44" r="5.5"/><circle cx="30" cy="35" r="6.5"/><circle cx="40" cy="25" r="6"/></g>
</svg>
