section {
  display: grid;
  grid-template-columns: minmax(0, 1fr);
  gap: 1.5rem;
}

form:focus { outline: none; }

h2 { font-size: 1.6rem; }
.trouble { color: var(--primary-text); }
