.print-preview {
  display: grid;
  grid-template-columns: repeat(auto-fit, minmax(16rem, 25rem));
  justify-content: center;
  gap: 1.5rem;
}

/* A side's sizes are shares of its width, so that it looks the same on the screen as on paper. */
.paper {
  container-type: inline-size;
  margin: 0;
  color: var(--ink);
  text-align: center;
}

.paper h3 {
  margin: 0;
  color: inherit;
  font: 700 5.5cqw/1.2 var(--font-heading);
  overflow-wrap: anywhere;
}

.paper p {
  max-width: 70cqw;
  margin: 2cqw auto 1cqw;
  font-size: 2.6cqw;
  line-height: 1.4;
  overflow-wrap: anywhere;
}

.paper .guess {
  display: flex;
  gap: 2cqw;
  margin-top: 3cqw;
  font: 600 3.6cqw/1.2 var(--font-heading);
}

.guess span {
  flex: 1;
  border-bottom: 1px solid;
}

/* The number and the sentence line up with the maze's two sides. */
.numbered {
  display: flex;
  align-items: end;
  gap: 14cqw;
  padding-inline: 4.5cqw;
}

.numbered .mark {
  flex: none;
  margin-bottom: 1cqw;
  padding: 0.6cqw 1.8cqw;
  border: 1px solid;
  border-radius: 1cqw;
  font: 700 2.8cqw/1.2 var(--font-heading);
}

.numbered .guess { flex: 1; }

.quarters {
  display: grid;
  grid-template-columns: repeat(2, minmax(0, 1fr));
  gap: 4cqw 2cqw;
  margin-top: 4cqw;
}

.quarters figure { margin: 0; }

.quarters figcaption {
  margin: 0;
  color: inherit;
  font: 700 3.6cqw/1.2 var(--font-heading);
}

.print-preview .paper {
  aspect-ratio: 210 / 297;
  padding: 2.5rem 1.25rem 1rem;
  background: white;
  box-shadow: var(--lift);
}

.print-preview.many {
  grid-template-columns: repeat(auto-fill, minmax(9rem, 1fr));
  gap: 0.75rem;
}

/* The browser only paints the sides that are in sight. */
.print-preview.many .paper {
  padding: 0.9rem 0.5rem 0.4rem;
  content-visibility: auto;
}

#printout { display: none; }

@media print {
  #printout { display: block; }

  /* The millimeters suit both A4 and Letter. 100% and 100vh are what's left of the paper, at the
     scale and the margins that are chosen in the printer's dialog. */
  .paper {
    display: flex;
    flex-direction: column;
    width: min(100%, 186mm);
    max-height: min(100vh, 250mm);
    margin-inline: auto;
    break-inside: avoid;
  }

  .paper p { width: 100%; }

  /* The maze gives way to a long heading or a short page, so that nothing runs onto the next. */
  .paper :global(.maze) { min-height: 0; }

  /* Four answers can't give way like that. They're always under 5 high to 4 wide. */
  .paper.answers { max-width: 80vh; }

  .paper + .paper { break-before: page; }
}
