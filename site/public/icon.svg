<svg xmlns="http://www.w3.org/2000/svg" viewBox="0 0 32 32">
  <path d="M16 1l13 7.5v15L16 31 3 23.5v-15z" fill="#ffc62e"/>
  <path d="M12 23c-3-9 3-16 10-12" fill="none" stroke="#2b1a10" stroke-width="3.5" stroke-linecap="round"/>
</svg>
