<svg xmlns="http://www.w3.org/2000/svg" viewBox="0 0 32 32">
  <rect width="32" height="32" rx="7" fill="#14161c"/>
  <path d="M5 11h22v6l-4 4H9l-4-4zM10 15.5h12" fill="none" stroke="#f5b041" stroke-width="2" stroke-linejoin="round"/>
</svg>
