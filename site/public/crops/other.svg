<svg xmlns="http://www.w3.org/2000/svg" viewBox="0 0 64 64" fill="none" stroke-linecap="round" stroke-linejoin="round">
  <path d="M13 32C13-2 51-2 51 32" stroke="#9b6a35" stroke-width="4"/>
  <circle cx="23" cy="28" r="9" fill="#e2452f"/>
  <circle cx="42" cy="28" r="8" fill="#f4b21f"/>
  <circle cx="33" cy="26" r="8" fill="#58a244"/>
  <path d="M8 33h48l-5 22c0 2-2 4-5 4H18c-3 0-5-2-5-4z" fill="#cf9a56"/>
  <path d="M21 36l2 20M32 36v20M43 36l-2 20M13 46h38" stroke="#b07c3e" stroke-width="2.5"/>
  <path d="M7 33h50" stroke="#9b6a35" stroke-width="5"/>
</svg>
