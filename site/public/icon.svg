<svg xmlns="http://www.w3.org/2000/svg" viewBox="0 0 32 32">
  <path d="M2 15C2 8 11 4 19 4s11 5 11 12-3 12-11 12S2 22 2 15Z" fill="#a23a26"/>
  <path d="m8 12 7-4 4 5-7 4Z" fill="#fff"/>
  <path d="m11.5 10 4 5M10 14.5l7-4" stroke="#a23a26"/>
</svg>
