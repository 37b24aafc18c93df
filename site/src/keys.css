.help {
  width: min(38rem, 100vw - 2rem);
  max-width: none;
}

h2 {
  font-size: 1.5rem;
  outline: none;
}

ol { margin-top: 0.75rem; }
li + li { margin-top: 0.4rem; }

.help :global(dl.shortcuts) {
  display: grid;
  grid-template-columns: repeat(auto-fit, minmax(13rem, 1fr));
  column-gap: 2rem;
}
