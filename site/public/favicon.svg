<svg xmlns="http://www.w3.org/2000/svg" viewBox="-16 -16 32 32"><circle r="16" fill="#1f4a41"/><path d="M0 9.5C-14 0-11-9.5-5-8.5-2.5-8.2-1-7 0-5 1-7 2.5-8.2 5-8.5 11-9.5 14 0 0 9.5z" fill="#ff8aa5"/></svg>
