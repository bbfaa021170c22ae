<svg xmlns="http://www.w3.org/2000/svg" viewBox="0 0 80 40">
  <rect width="80" height="40" fill="#5b2f1a"/>
  <path fill="#f3dfb9" d="M20 20Q7 19 6 6Q19 7 20 20Q21 7 34 6Q33 19 20 20Q33 21 34 34Q21 33 20 20Q19 33 6 34Q7 21 20 20"/>
  <rect x="40" width="40" height="40" fill="#d9a566"/>
  <path fill="#2a160c" d="M40 0h20v20zM80 0v20H60zM80 40H60V20zM40 40V20h20z"/>
</svg>
