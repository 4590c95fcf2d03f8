<svg xmlns="http://www.w3.org/2000/svg" viewBox="0 0 32 32">
  <g transform="rotate(-8 16 16)" stroke-linecap="round" stroke-linejoin="round">
    <rect x="2" y="5" width="28" height="22" rx="3" fill="#fffdf6" stroke="#17181c" stroke-width="1.5"/>
    <path d="M2.75 10.500v-2.500q0 -2.25 2.25 -2.250h22q2.25 0 2.25 2.250v2.500z" fill="#d9432b"/>
    <path d="M12 23v-9.500l-5 7h7M18 16a3 2.6 0 1 1 4.5 2.200q-1.5 .8 -1.5 1.800M21 23.200h.01" fill="none" stroke="#17181c" stroke-width="2"/>
  </g>
</svg>
