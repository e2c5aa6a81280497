<svg xmlns="http://www.w3.org/2000/svg" viewBox="0 0 32 32">
  <rect width="32" height="32" rx="7" fill="#0d1424"/>
  <path d="M13 4Q21 16 13 28Q5 16 13 4Z" fill="#9fd8ff"/>
  <path d="M0 10H13L32 19M0 22H13L32 13" fill="none" stroke="#ffb547" stroke-width="2"/>
</svg>
