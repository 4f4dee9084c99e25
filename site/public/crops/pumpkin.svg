<svg xmlns="http://www.w3.org/2000/svg" viewBox="0 0 64 64" fill="none" stroke-linecap="round" stroke-linejoin="round">
  <path d="M32 19c0-6 1-9 5-11" stroke="#6b7a34" stroke-width="6"/>
  <ellipse cx="19" cy="37" rx="16" ry="19" fill="#dd7218"/>
  <ellipse cx="45" cy="37" rx="16" ry="19" fill="#dd7218"/>
  <ellipse cx="32" cy="37" rx="19" ry="21" fill="#f08c26"/>
  <ellipse cx="32" cy="37" rx="9" ry="21" fill="#f8a540"/>
</svg>
