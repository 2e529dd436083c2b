<svg xmlns="http://www.w3.org/2000/svg" viewBox="0 0 64 64">
  <path d="M14 10 38 4l20 14 2 26-18 16-26-3L4 34z" fill="#b9c4d6" stroke="#5b6785" stroke-width="4" stroke-linejoin="round"/>
  <text x="32" y="46" text-anchor="middle" font-family="sans-serif" font-weight="bold" font-size="38" fill="#232a40">S</text>
</svg>
