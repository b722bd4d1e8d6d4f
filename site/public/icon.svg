<svg xmlns="http://www.w3.org/2000/svg" viewBox="0 0 32 32">
  <rect width="32" height="32" rx="7" fill="#0f5f82"/>
  <path d="M19 32V16c0-7-4-8-8-7" fill="none" stroke="#f79a26" stroke-width="7" stroke-linecap="round"/>
  <path d="M15.5 19h7m-7 7h7" stroke="#fff6e4" stroke-width="3"/>
  <circle cx="12" cy="8.5" r="2.8" fill="#ffe45e"/>
  <circle cx="11.6" cy="8.5" r="1.7"/>
</svg>
