<svg xmlns="http://www.w3.org/2000/svg" viewBox="0 0 32 32" stroke="#38252f" stroke-width="1.5">
  <circle cx="16" cy="21" r="10" fill="#f6b84c"/>
  <circle cx="6.5" cy="11" r="5.5" fill="#cdbdea"/>
  <circle cx="25.5" cy="11" r="5.5" fill="#6cc786"/>
  <circle cx="16" cy="8" r="7" fill="#e27a36"/>
</svg>
