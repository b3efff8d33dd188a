<svg xmlns="http://www.w3.org/2000/svg" viewBox="0 0 32 32">
  <rect width="32" height="32" rx="7" fill="#1a0f3a"/>
  <path d="M4 16h7v12H4z" fill="#ff7eb6"/>
  <path d="M12.5 20h7v8h-7z" fill="#4cc3ff"/>
  <path d="M21 24h7v4h-7z" fill="#5fdd8f"/>
  <circle cx="19" cy="9" r="5" fill="#ffe14a"/>
</svg>
