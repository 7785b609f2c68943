<svg xmlns="http://www.w3.org/2000/svg" viewBox="0 0 32 32"><path d="M3 16C3 5 14 4 17 10S29 8 29 16 20 17 17 22 3 27 3 16Z" fill="#ecd9b4" stroke="#c2653a" stroke-width="4"/></svg>
