<svg xmlns="http://www.w3.org/2000/svg" viewBox="-27 -32 54 54" stroke="#14101f" stroke-width="2.5" stroke-linecap="round">
  <path fill="#8570b5" d="M0 -30Q25 -17 23 19L0 12L-23 19Q-25 -17 0 -30Z"/>
  <path fill="#f1cf7d" d="M-18 -2A18 17 0 0 1 18 -2Q18 17 0 20Q-18 17 -18 -2Z"/>
  <path fill="none" d="M-11 -1Q-7 3 -3.5 -1M11 -1Q7 3 3.5 -1M-4 10Q0 12.5 4 10"/>
</svg>
