<svg xmlns="http://www.w3.org/2000/svg" viewBox="0 0 32 32">
  <rect width="32" height="32" rx="8" fill="#2f6b45"/>
  <path d="M6 13h20l-3 12H9zM11 13l4-7M21 13l-4-7" fill="none" stroke="#fbf7ee" stroke-width="2.5" stroke-linejoin="round" stroke-linecap="round"/>
</svg>
