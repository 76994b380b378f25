<svg xmlns="http://www.w3.org/2000/svg" viewBox="0 0 32 32" stroke-linecap="round">
  <rect width="32" height="32" rx="7" fill="#35336a"/>
  <path d="M7 6h18" stroke="#cf955c" stroke-width="3"/>
  <path d="M9 12v15M16 12v11M23 12v7" stroke="#e6eaf7" stroke-width="4"/>
</svg>
