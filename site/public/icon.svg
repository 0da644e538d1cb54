<svg xmlns="http://www.w3.org/2000/svg" viewBox="0 0 32 32">
  <rect width="32" height="32" rx="9" fill="#3d4fc4"/>
  <path d="M12 10h10M9 16h10M15 22h8" stroke="#fff" stroke-width="3" stroke-linecap="round"/>
</svg>
