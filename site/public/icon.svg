<svg xmlns="http://www.w3.org/2000/svg" viewBox="0 0 32 32">
  <path d="M14 7C8 5 1 16 1 27c0 4 13 2 13-4zM18 7c6-2 13 9 13 20 0 4-13 2-13-4z" fill="#c45470"/>
  <path d="M16 2v12l-7 5-3 6m3-6 2 5m5-10 7 5 3 6m-3-6-2 5" fill="none" stroke="#ffd9de" stroke-width="2.5" stroke-linecap="round" stroke-linejoin="round"/>
</svg>
