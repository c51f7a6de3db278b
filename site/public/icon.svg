<svg xmlns="http://www.w3.org/2000/svg" viewBox="0 0 32 32" stroke-width="4">
  <path d="M16 2a14 14 0 0 0 0 28" fill="#ffdf55" stroke="#f2b90f"/>
  <path d="M16 2a14 14 0 0 1 0 28" fill="#f4675f" stroke="#3f9d56"/>
</svg>
