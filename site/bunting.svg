<svg xmlns="http://www.w3.org/2000/svg" viewBox="0 0 320 58" width="320" height="58">
  <defs>
    <path id="flag" fill-rule="evenodd" d="M5 0h70v48l-7 7-7-7-7 7-7-7-7 7-7-7-7 7-7-7-7 7-7-7z
      M40 22q-7-8 0-15q7 7 0 15z M40 28q-7 8 0 15q7-7 0-15z M37 25q-8-7-15 0q7 7 15 0z
      M43 25q8-7 15 0q-7 7-15 0z M16 7l5 5-5 5-5-5z M64 7l5 5-5 5-5-5z M16 33l5 5-5 5-5-5z
      M64 33l5 5-5 5-5-5z"/>
  </defs>
  <use href="#flag" fill="#e83a8a"/>
  <use href="#flag" x="80" fill="#faa536"/>
  <use href="#flag" x="160" fill="#32a9ad"/>
  <use href="#flag" x="240" fill="#fed13f"/>
</svg>
