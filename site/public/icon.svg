<svg xmlns="http://www.w3.org/2000/svg" viewBox="0 0 32 32">
  <rect width="32" height="32" rx="7" fill="#1b1640"/>
  <ellipse cx="8" cy="13" rx="3" ry="4" fill="#514789" stroke="#f1ebfb" stroke-width="1.4"/>
  <circle cx="13" cy="21" r="8.5" fill="#8c80cf"/>
  <path d="M 16 20 Q 24 19 24 9" fill="none" stroke="#8c80cf" stroke-width="6"/>
  <ellipse cx="24" cy="8" rx="4" ry="3" fill="#f7a6c4"/>
  <circle cx="13" cy="19" r="1.8" fill="#1b1640"/>
</svg>
