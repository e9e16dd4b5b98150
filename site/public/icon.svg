<svg xmlns="http://www.w3.org/2000/svg" viewBox="0 0 32 32">
  <rect width="32" height="32" rx="7" fill="#33190c"/>
  <path d="M27 5C13 2 2 13 5 27c14 3 25-8 22-22z" fill="#f0b440"/>
  <path d="M27 5C17 8 8 17 5 27c10-3 19-12 22-22z" fill="none" stroke="#33190c"/>
</svg>
