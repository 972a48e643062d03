<svg xmlns="http://www.w3.org/2000/svg" viewBox="-24 -24 48 48">
  <circle r="24" fill="#f0b93f"/>
  <path d="M-15-12-6-8-15-5M15-12 6-8 15-5" fill="none" stroke="#2c2233" stroke-width="3" stroke-linecap="round"/>
  <ellipse cy="9" rx="7" ry="10" fill="#4a1622"/>
</svg>
