<svg xmlns="http://www.w3.org/2000/svg" viewBox="0 0 64 64" fill="none" stroke-linecap="round" stroke-linejoin="round">
  <path d="M50 14l6-7" stroke="#9aa84a" stroke-width="7"/>
  <path d="M43 11c5-4 14 3 11 10-6 15-17 29-32 37C10 63 0 50 9 42c14-9 25-18 34-31z" fill="#2f7a3a"/>
  <path d="M45 17C37 28 26 38 13 46" stroke="#8cc56b" stroke-width="2.5"/>
  <path d="M49 21C42 34 31 46 18 53" stroke="#5aa551" stroke-width="2.5" stroke-dasharray="9 5"/>
</svg>
