<svg xmlns="http://www.w3.org/2000/svg" viewBox="0 0 32 32">
  <circle cx="16" cy="16" r="16" fill="#f4bb3c"/>
  <circle cx="16" cy="17" r="11" fill="#f2bf9b" stroke="#8f3a1c" stroke-width="2"/>
  <path d="M12 14v1M20 14v1M11 20q5 5 10 0" fill="none" stroke="#3d1013" stroke-width="2.5" stroke-linecap="round"/>
</svg>
