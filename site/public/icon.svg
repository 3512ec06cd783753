<svg xmlns="http://www.w3.org/2000/svg" viewBox="0 0 32 32">
  <path d="M8 21l-5-3-1 10M24 21l5-3 1 10M9 25l-2 5M23 25l2 5" fill="none" stroke="#c9652c" stroke-width="2.4" stroke-linecap="round" stroke-linejoin="round"/>
  <path d="M15 15C6 12 7 4 9 2c5 2 8 7 6 13z" fill="#6fd045"/>
  <path d="M18 14l3-8M19 14l7-5" stroke="#b565d8" stroke-width="4" stroke-linecap="round"/>
  <ellipse cx="16" cy="20" rx="10" ry="8" fill="#e08c5c"/>
  <path d="M12.5 20h0M19.5 20h0" stroke="#22161a" stroke-width="3.5" stroke-linecap="round"/>
</svg>
