<svg xmlns="http://www.w3.org/2000/svg" viewBox="-10 -10 20 20">
  <circle r="8.5" fill="#fff" stroke="#0e2a4a" stroke-width="2"/>
  <path d="M0 0H8A8 8 0 0 0 0-8ZM0 0H-8A8 8 0 0 0 0 8Z" fill="#0e2a4a"/>
</svg>
