<svg xmlns="http://www.w3.org/2000/svg" viewBox="0 -12 48 48">
  <path fill="#23914f" d="M0 0a24 24 0 0 0 48 0z"/>
  <path fill="#fdfbf0" d="M5 0a19 19 0 0 0 38 0z"/>
  <path fill="#e03e4d" d="M7 0a17 17 0 0 0 34 0z"/>
</svg>
