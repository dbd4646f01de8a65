<svg xmlns="http://www.w3.org/2000/svg" viewBox="0 0 32 32">
  <rect width="32" height="32" rx="7" fill="#164a3f"/>
  <path d="M7 9h18" stroke="#ffd666" stroke-width="5"/>
  <path d="M7 16.5h18M7 23h18" stroke="#fff" stroke-width="4"/>
</svg>
