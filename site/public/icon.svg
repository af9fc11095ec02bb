<svg xmlns="http://www.w3.org/2000/svg" viewBox="0 0 32 32">
  <rect width="32" height="32" rx="6" fill="#a3d0c6"/>
  <path d="M13 4h15v15h-7v-7h-8z" fill="#12062a" stroke="#c13cff" stroke-width="2"/>
  <circle cx="11" cy="21" r="7" fill="#ff5d52" stroke="#7d1519" stroke-width="2"/>
</svg>
