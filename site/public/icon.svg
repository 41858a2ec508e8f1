<svg xmlns="http://www.w3.org/2000/svg" viewBox="0 0 32 32">
  <ellipse cx="16" cy="14" rx="6.5" ry="13" fill="#ffc933"/>
  <path d="M16 31Q5 29 4 11Q15 17 16 31Q27 29 28 11Q17 17 16 31" fill="#35702a"/>
</svg>
