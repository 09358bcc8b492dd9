<svg xmlns="http://www.w3.org/2000/svg" viewBox="-4 -5 32 32">
  <rect x="-4" y="-5" width="32" height="32" rx="7" fill="#430f1a"/>
  <path fill="#ff9f1c" d="M12 0c1 3.5 4.5 5.5 4.5 9.3a4.5 4.5 0 0 1-9 0C7.5 6 11 4 12 0z"/>
  <path fill="#e2b04a" d="M2 15h20c-1 4.5-5 7-10 7s-9-2.5-10-7z"/>
</svg>
