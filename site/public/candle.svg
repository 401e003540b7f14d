<svg xmlns="http://www.w3.org/2000/svg" viewBox="0 0 32 32">
  <rect width="32" height="32" rx="7" fill="#151123"/>
  <path d="M16 16c-6-1-4-7 0-13c4 6 6 12 0 13z" fill="#ffb347"/>
  <path d="M12 18h8v11h-8z" fill="#ffedc2"/>
</svg>
