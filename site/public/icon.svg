<svg xmlns="http://www.w3.org/2000/svg" viewBox="0 0 32 32" fill="#fdfaf2" stroke="#171412" stroke-width="2.5" stroke-linejoin="round">
  <rect x="2" y="2" width="28" height="28" rx="3"/>
  <circle cx="10" cy="10" r="4"/>
  <circle cx="23" cy="10" r="4"/>
  <path d="M23 14v12"/>
  <path d="M2 15h15v15H2z" fill="#d8452b"/>
</svg>
