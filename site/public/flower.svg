<svg xmlns="http://www.w3.org/2000/svg" viewBox="0 0 40 40">
  <rect width="40" height="40" rx="7" fill="#5b2f1a"/>
  <g fill="#f3dfb9">
    <path d="M20 20Q7 19 6 6Q19 7 20 20Q21 7 34 6Q33 19 20 20Q33 21 34 34Q21 33 20 20Q19 33 6 34Q7 21 20 20"/>
  </g>
  <path fill="#d98a45" d="M20 3l3 4-3 4-3-4zM20 29l3 4-3 4-3-4zM3 20l4-3 4 3-4 3zM29 20l4-3 4 3-4 3z"/>
</svg>
