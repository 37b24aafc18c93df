.print-room {
  display: grid;
  grid-template-columns: 16rem minmax(0, 1fr);
  align-items: start;
  gap: 2.5rem;
  max-width: 70.5rem;
  margin: 1.5rem auto 0;
}

form h2 { font-size: 1.6rem; }

@media (width < 56rem) {
  .print-room {
    grid-template-columns: minmax(0, 1fr);
    margin-top: 0.5rem;
  }
}
