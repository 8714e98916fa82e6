<svg xmlns="http://www.w3.org/2000/svg" viewBox="0 0 32 32">
  <rect width="32" height="32" rx="7" fill="#1f1a2e"/>
  <path d="M3 5l14 8c-6 5-15 1-14-8z" fill="#b57a3c"/>
  <g fill="#ffcb66"><circle cx="18" cy="17" r="2"/><circle cx="19" cy="22" r="2"/><circle cx="20" cy="27" r="2"/></g>
  <path d="M22 13q3 2 5-1M24 19q3 2 5-1" fill="none" stroke="#fff4de" stroke-width="1.6" stroke-linecap="round"/>
</svg>
