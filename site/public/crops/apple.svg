<svg xmlns="http://www.w3.org/2000/svg" viewBox="0 0 64 64" fill="none" stroke-linecap="round" stroke-linejoin="round">
  <path d="M32 20c0-5-1-9-4-13" stroke="#7a5230" stroke-width="3.5"/>
  <path d="M32 19C18 11 6 20 7 34c1 15 12 28 25 23 13 5 24-8 25-23 1-14-11-23-25-15z" fill="#c9303e"/>
  <path d="M34 14c1-7 8-10 15-9-1 7-8 11-15 9z" fill="#58a244"/>
  <path d="M14 34c0-5 2-8 6-10" stroke="#f0939a" stroke-width="3.5"/>
</svg>
