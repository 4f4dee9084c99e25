<svg xmlns="http://www.w3.org/2000/svg" viewBox="0 0 64 64" fill="none" stroke-linecap="round" stroke-linejoin="round">
  <path d="M32 17C20 9 8 16 9 30c1 11 3 26 13 27 4 3 16 3 20 0 10-1 12-16 13-27 1-14-11-21-23-13z" fill="#f4b21f"/>
  <path d="M24 22c-4 10-3 23-1 33M40 22c4 10 3 23 1 33" stroke="#d98c12" stroke-width="2.5"/>
  <path d="M24 16c4-4 12-4 16 0-3 6-13 6-16 0z" fill="#3f8a3c"/>
  <path d="M32 16c0-6 2-9 7-10" stroke="#3f8a3c" stroke-width="5"/>
</svg>
