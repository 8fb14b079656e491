<svg xmlns="http://www.w3.org/2000/svg" viewBox="0 0 32 32">
  <rect width="32" height="32" rx="8" fill="#17494d"/>
  <circle cx="9.5" cy="10" r="3.5" fill="#f2b544"/>
  <circle cx="22.5" cy="14" r="3.5" fill="#fbf7ee"/>
  <circle cx="13" cy="23" r="3.5" fill="#f08a6c"/>
</svg>
