<svg xmlns="http://www.w3.org/2000/svg" viewBox="0 0 32 32" fill="none" stroke-linecap="round">
  <circle cx="16" cy="16" r="15" fill="#fcf8ee" stroke="#2b559a" stroke-width="1.5"/>
  <path d="M16 14a3 3 0 0 1 0 6a7 7 0 0 1-3-13" stroke="#cf2a8c" stroke-width="3"/>
  <path d="M16 9a8 8 0 0 1 3 16" stroke="#149bdb" stroke-width="3"/>
</svg>
