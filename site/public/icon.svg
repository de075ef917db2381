<svg xmlns="http://www.w3.org/2000/svg" viewBox="0 0 32 32">
  <rect width="32" height="32" rx="6" fill="#14312a"/>
  <path d="M6 7h5v18H6zM12.5 10h4v15h-4zM17.5 9.5l4-1.2 5 15.5-4 1.2z" fill="#e2bb6c"/>
</svg>
