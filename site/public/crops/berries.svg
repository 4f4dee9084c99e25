<svg xmlns="http://www.w3.org/2000/svg" viewBox="0 0 64 64" fill="none" stroke-linecap="round" stroke-linejoin="round">
  <path d="M32 16C18 11 8 18 10 30c2 13 14 30 22 30s20-17 22-30c2-12-8-19-22-14z" fill="#de3552"/>
  <path d="M32 13L19 9l4 7-7 5 11 0 5 7 5-7 11 0-7-5 4-7z" fill="#4c9442"/>
  <path d="M32 15V5" stroke="#4c9442" stroke-width="4"/>
  <path d="M19 29v2M45 29v2M26 35v2M38 35v2M32 43v2M22 42v2M42 42v2M32 52v1" stroke="#ffe1a1" stroke-width="2.5"/>
</svg>
