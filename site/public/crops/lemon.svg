<svg xmlns="http://www.w3.org/2000/svg" viewBox="0 0 64 64" fill="none" stroke-linecap="round" stroke-linejoin="round">
  <path d="M9 46C4 27 24 8 44 13c4-2 10 2 9 8 7 20-14 40-34 35-6 3-12-3-10-10z" fill="#f5cc27"/>
  <path d="M16 35c2-7 6-11 12-14" stroke="#fdf0a8" stroke-width="3.5"/>
  <path d="M50 15C47 6 38 2 29 4c3 8 12 13 21 11z" fill="#4c9442"/>
  <path d="M42 40h.1M36 47h.1M46 32h.1" stroke="#d9a514" stroke-width="2.5"/>
</svg>
