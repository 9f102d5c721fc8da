<svg xmlns="http://www.w3.org/2000/svg" viewBox="-32 -32 64 64">
  <circle r="31" fill="#ab3550"/>
  <path d="M-16 13L-20-11L-9 0L0-18L9 0L20-11L16 13Z" fill="#fffaf0"/>
</svg>
