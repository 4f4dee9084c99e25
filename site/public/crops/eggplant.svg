<svg xmlns="http://www.w3.org/2000/svg" viewBox="0 0 64 64" fill="none" stroke-linecap="round" stroke-linejoin="round">
  <path d="M38 14c8-6 19 3 15 14-5 17-17 32-33 31C6 58 2 42 14 35c11-6 17-11 24-21z" fill="#6d3f96"/>
  <path d="M13 46c1-4 4-6 9-8" stroke="#b391d1" stroke-width="3.5"/>
  <path d="M33 19c4-10 13-12 19-7 5 4 6 11 2 19l-5-9-6 3 0-8z" fill="#4c9442"/>
  <path d="M50 13l6-7" stroke="#4c9442" stroke-width="5"/>
</svg>
