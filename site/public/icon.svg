<svg xmlns="http://www.w3.org/2000/svg" viewBox="0 0 32 32">
  <rect width="32" height="32" rx="6" fill="#ff7a1f"/>
  <path d="M3 3h17v11H10v15H3z" fill="#1f3252"/>
  <path d="M23 3h6v26H13V18h10z" fill="#39264d"/>
</svg>
