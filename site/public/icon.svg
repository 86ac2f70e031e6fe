<svg xmlns="http://www.w3.org/2000/svg" viewBox="0 0 32 32" fill="none" stroke-width="4.5" stroke-linecap="round">
  <path stroke="#1f9a93" d="M3 25c4 0 6-1 8-3.5M21 10.5c2-2.5 4-3.5 8-3.5"/>
  <path stroke="#e4572e" d="M3 7c14 0 12 18 26 18"/>
</svg>
