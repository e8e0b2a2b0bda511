<svg xmlns="http://www.w3.org/2000/svg" viewBox="0 0 32 32">
  <rect x="2" y="3" width="20" height="7" rx="3.5" fill="#3d9be0"/>
  <rect x="2" y="12.5" width="13" height="7" rx="3.5" fill="#e4408f"/>
  <rect x="2" y="22" width="28" height="7" rx="3.5" fill="#e0a020"/>
</svg>
