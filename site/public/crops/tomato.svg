<svg xmlns="http://www.w3.org/2000/svg" viewBox="0 0 64 64" fill="none" stroke-linecap="round" stroke-linejoin="round">
  <path d="M32 16C16 10 4 22 5 36c1 14 13 22 27 22s26-8 27-22c1-14-11-26-27-20z" fill="#e2452f"/>
  <path d="M12 35c0-4 2-8 5-10" stroke="#f7a08c" stroke-width="3.5"/>
  <path d="M32 15l-12-4 4 7-9 5 12 0 5 8 5-8 12 0-9-5 4-7z" fill="#3f8a3c"/>
  <path d="M32 18c0-5 1-8 4-11" stroke="#3f8a3c" stroke-width="4"/>
</svg>
