<svg xmlns="http://www.w3.org/2000/svg" viewBox="0 0 24 24">
  <rect width="24" height="24" rx="5" fill="#2b2540"/>
  <path d="M0 6H18V18H6V12H12" fill="none" stroke="#ff9a57" stroke-width="3" stroke-linejoin="round"/>
</svg>
