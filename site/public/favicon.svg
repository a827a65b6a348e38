<svg xmlns="http://www.w3.org/2000/svg" viewBox="0 0 32 32">
  <path d="M15 9Q16 0 27 1Q26 9 15 9" fill="#7f9152"/>
  <path d="M7 12h.1M16 12h.1M25 12h.1M11.5 19.5h.1M20.5 19.5h.1M16 27h.1" stroke="#b0307f" stroke-width="9" stroke-linecap="round"/>
</svg>
