<svg xmlns="http://www.w3.org/2000/svg" viewBox="0 0 32 32">
  <rect width="32" height="32" rx="7" fill="#17696b"/>
  <g fill="#fbf5e6">
    <circle cx="7" cy="25" r="2.4"/>
    <circle cx="8.5" cy="19" r="2.4"/>
    <circle cx="13.5" cy="12" r="2.4"/>
    <path d="M24 3.5 29 8.5 24 13.5 19 8.5Z"/>
  </g>
</svg>
