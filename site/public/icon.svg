<svg xmlns="http://www.w3.org/2000/svg" viewBox="0 0 32 32" fill="none" stroke-width="2.4" stroke-linejoin="round"><rect width="32" height="32" rx="6" fill="#070b11"/><path d="M4 26V12l9 9h6l9-9v14z" stroke="#3fe0e0"/><path d="M6 7l10 10L26 7" stroke="#f3e3c0"/></svg>
