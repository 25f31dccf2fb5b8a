<svg xmlns="http://www.w3.org/2000/svg" viewBox="0 0 32 32" fill="none" stroke-width="3.4">
  <rect width="32" height="32" rx="6" fill="#252d31"/>
  <path d="M13.6 18.4C9 24 4.5 20 4.5 16S10 8.5 16 16" stroke="#e9a93f"/>
  <path d="M18.4 13.6C23 8 27.5 12 27.5 16S22 23.5 16 16" stroke="#f8f4e8"/>
</svg>
