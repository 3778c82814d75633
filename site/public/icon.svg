<svg xmlns="http://www.w3.org/2000/svg" viewBox="0 0 32 32">
  <rect width="32" height="32" rx="7" fill="#231715"/>
  <circle cx="9.5" cy="22" r="6" fill="#6fd3f2"/>
  <rect x="17.5" y="16.5" width="11" height="11" rx="1.5" fill="#ffd15c"/>
  <path d="M16 2l7 7-7 7-7-7z" fill="#ff8fa3"/>
</svg>
