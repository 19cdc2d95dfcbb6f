<svg xmlns="http://www.w3.org/2000/svg" viewBox="0 0 16 16">
  <path d="M0 0h8v16H0z" fill="#141c38"/>
  <path d="M8 0h8v16H8z" fill="#f7dc8c"/>
  <path d="M2 6h12v4H2z" fill="#ad6146"/>
</svg>
