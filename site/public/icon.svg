<svg xmlns="http://www.w3.org/2000/svg" viewBox="0 0 32 32"><path d="M8 15h16l-8 17z" fill="#d9a35f"/><circle cx="16" cy="10" r="9" fill="#d6336c"/></svg>
