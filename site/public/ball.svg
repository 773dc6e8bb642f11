<svg xmlns="http://www.w3.org/2000/svg" viewBox="0 0 32 32">
  <circle cx="16" cy="16" r="15" fill="#d9f03c" stroke="#12305c" stroke-width="2"/>
  <g fill="#12305c">
    <circle cx="16" cy="16" r="2.2"/>
    <circle cx="16" cy="7.5" r="2"/>
    <circle cx="16" cy="24.5" r="2"/>
    <circle cx="8.6" cy="11.8" r="2"/>
    <circle cx="23.4" cy="11.8" r="2"/>
    <circle cx="8.6" cy="20.2" r="2"/>
    <circle cx="23.4" cy="20.2" r="2"/>
  </g>
</svg>
