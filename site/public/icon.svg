<svg xmlns="http://www.w3.org/2000/svg" viewBox="0 0 32 32"><circle cx="16" cy="16" r="14" fill="#fff" stroke="#0b8a66" stroke-width="4"/><path d="M18 7 10 18h5l-1 7 8-11h-5z" fill="#0b2a2c"/></svg>
