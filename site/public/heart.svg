<svg xmlns="http://www.w3.org/2000/svg" viewBox="-12 -12 24 24"><path fill="#ff5d9e" d="M0 9C-14 0-11-10-5-10C-2-10 0-7 0-5C0-7 2-10 5-10C11-10 14 0 0 9Z"/></svg>
