<svg xmlns="http://www.w3.org/2000/svg" viewBox="0 0 32 32" stroke="#3b3129" stroke-width="2" stroke-linejoin="round">
  <path d="M5 14h22v16H5z" fill="#e6c08c"/>
  <path d="M2 14L16 2l14 12z" fill="#c8603f"/>
  <path d="M13 30v-9h6v9z" fill="#5aa9a2"/>
</svg>
