<svg xmlns="http://www.w3.org/2000/svg" viewBox="0 0 32 32">
  <circle cx="16" cy="16" r="16" fill="#da742a"/>
  <path d="M16 16a2 2 0 0 1 4 0a5 5 0 0 1-10 0a8 8 0 0 1 16 0" fill="none" stroke="#fff" stroke-width="3" stroke-linecap="round"/>
</svg>
