<svg xmlns="http://www.w3.org/2000/svg" viewBox="0 0 32 32"><rect width="32" height="32" rx="7" fill="#0b6e75"/><path d="M16 24 6 9q10-6 20 0z" fill="#9fdcd8"/><circle cx="16" cy="24" r="4" fill="#fff"/></svg>
