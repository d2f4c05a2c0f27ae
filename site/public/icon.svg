<svg xmlns="http://www.w3.org/2000/svg" viewBox="0 0 32 32">
  <ellipse cx="16" cy="26" rx="16" ry="5" fill="#2f7fb3"/>
  <rect x="5" y="7" width="22" height="20" rx="4" fill="#62bde6"/>
  <rect x="5" y="2" width="22" height="19" rx="4" fill="#dcf6ff"/>
  <rect x="10" y="7" width="12" height="9" rx="2" fill="none" stroke="#86cdea" stroke-width="1.5"/>
</svg>
