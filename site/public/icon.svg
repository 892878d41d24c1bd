<svg xmlns="http://www.w3.org/2000/svg" viewBox="0 0 32 32">
  <rect width="32" height="32" rx="7" fill="#12161d"/>
  <ellipse cx="10" cy="23" rx="6" ry="3" fill="#ff7ab8"/>
  <ellipse cx="16" cy="16" rx="6" ry="3" fill="#5fb2ff"/>
  <ellipse cx="22" cy="9" rx="6" ry="3" fill="#ffd23f"/>
</svg>
