<svg xmlns="http://www.w3.org/2000/svg" viewBox="0 0 32 32">
  <circle cx="16" cy="16" r="14" fill="#f6e7cb"/>
  <path d="M10 3v26M16 2v28M22 3v26M3 10h26M2 16h28M3 22h26" stroke="#d2b07c" stroke-width="1.2"/>
  <circle cx="16" cy="16" r="14" fill="none" stroke="#a8642c" stroke-width="3.5"/>
  <circle cx="12" cy="12.5" r="4" fill="#e0654a"/>
  <circle cx="21" cy="15.5" r="4" fill="#2f9e9a"/>
  <circle cx="14" cy="21.5" r="4" fill="#e9b430"/>
</svg>
