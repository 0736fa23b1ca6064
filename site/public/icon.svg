<svg xmlns="http://www.w3.org/2000/svg" viewBox="0 0 32 32">
  <rect width="32" height="32" rx="6" fill="#f4b942"/>
  <path d="M6 9l5 15 5-12 5 12 5-15" fill="none" stroke="#33201a" stroke-width="3" stroke-linejoin="round"/>
</svg>
