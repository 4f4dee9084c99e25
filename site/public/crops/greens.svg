<svg xmlns="http://www.w3.org/2000/svg" viewBox="0 0 64 64" fill="none" stroke-linecap="round" stroke-linejoin="round">
  <path d="M32 4c6-1 9 3 10 6 6 0 9 6 7 11 6 3 6 11 1 14 1 7-5 10-9 10-2 4-6 5-9 5s-7-1-9-5c-4 0-10-3-9-10-5-3-5-11 1-14-2-5 1-11 7-11 1-3 4-7 10-6z" fill="#3f9152"/>
  <path d="M32 14v30M32 42l-11-9M32 42l11-9M32 30l-9-9M32 30l9-9" stroke="#b9dfa0" stroke-width="2.5"/>
  <path d="M32 43v16" stroke="#9ccb7e" stroke-width="5"/>
</svg>
