<svg xmlns="http://www.w3.org/2000/svg" viewBox="0 0 32 32" fill="none" stroke-linecap="round"><path d="M16 3v27" stroke="#9a663c" stroke-width="4"/><path d="M9 29c0-5 14-4 14-9s-14-3-14-8c0-3 7-3 12-5" stroke="#3f7d3a" stroke-width="3"/><circle cx="23" cy="7" r="6" fill="#4a6fe3"/></svg>
