<svg xmlns="http://www.w3.org/2000/svg" viewBox="0 0 64 64" fill="none" stroke-linecap="round" stroke-linejoin="round">
  <path d="M32 17c0-5-1-8-3-11" stroke="#7a5230" stroke-width="3.5"/>
  <path d="M32 15C19 11 9 22 9 35c0 14 11 25 23 25s23-11 23-25c0-13-10-24-23-20z" fill="#8a3a78"/>
  <path d="M33 17c8 10 9 27 2 40" stroke="#64265a" stroke-width="2.5"/>
  <path d="M33 12c3-7 11-8 18-6-3 7-11 9-18 6z" fill="#58a244"/>
  <path d="M16 35c0-5 2-9 5-11" stroke="#cf94c2" stroke-width="3.5"/>
</svg>
