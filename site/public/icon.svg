<svg xmlns="http://www.w3.org/2000/svg" viewBox="0 0 32 32">
  <rect width="32" height="32" rx="6" fill="#234234"/>
  <path d="M4 5h12l-3 6 3 5-4 4 2 5H4zM19 7h9v20H17l-2-5 4-4-3-5z" fill="#ecdfc0"/>
  <path d="M6 10h6M6 15h7M6 20h4M19 12h7M21 17h5M18 22h8" stroke="#a8281e" stroke-width="2"/>
</svg>
