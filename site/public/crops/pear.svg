<svg xmlns="http://www.w3.org/2000/svg" viewBox="0 0 64 64" fill="none" stroke-linecap="round" stroke-linejoin="round">
  <path d="M32 13c0-4-1-7-3-9" stroke="#7a5230" stroke-width="3.5"/>
  <path d="M32 11c-8 0-9 8-11 15-3 6-9 10-9 18 0 11 9 16 20 16s20-5 20-16c0-8-6-12-9-18-2-7-3-15-11-15z" fill="#b8c43f"/>
  <path d="M34 11c3-6 10-7 16-5-3 6-10 8-16 5z" fill="#4c9442"/>
  <path d="M19 45c0-4 1-6 4-9" stroke="#e6eda0" stroke-width="3.5"/>
</svg>
