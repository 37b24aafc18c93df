.shelf-room {
  display: grid;
  grid-template: "shelf booklet" auto "earlier booklet" 1fr / minmax(0, 1fr) 20rem;
  align-items: start;
  gap: 2rem 2.5rem;
  max-width: 70.5rem;
  margin: 1.5rem auto 0;
}

#shelf { grid-area: shelf; }
.shelf-room > :global(#booklet) { grid-area: booklet; }

section:focus { outline: none; }

header {
  display: flex;
  flex-wrap: wrap;
  align-items: center;
  gap: 0.5rem 1rem;
  margin-bottom: 1rem;
}

h2 { font-size: 1.6rem; }
header .link { margin-inline-start: auto; }

ul {
  display: grid;
  gap: 0.75rem;
  margin: 0;
  padding: 0;
  list-style: none;
}

.mazes { grid-template-columns: repeat(auto-fill, minmax(min(21rem, 100%), 1fr)); }

#earlier { grid-area: earlier; }
#earlier h2 { font-size: 1.15rem; }
#earlier .trouble { margin-top: 0.75rem; }

.pictures { grid-template-columns: repeat(auto-fill, 5.75rem); }

.pictures li {
  display: grid;
  gap: 0.375rem;
  margin: 0;
}

.card {
  display: grid;
  grid-template-columns: 5rem minmax(0, 1fr);
  align-items: center;
  gap: 0.5rem 0.75rem;
  margin: 0;
  padding: 0.75rem;
}

.card .thumbnail { grid-row: span 2; }
.trouble, .deeds { grid-column: 1 / -1; }
.trouble { color: var(--primary-text); }

.deeds {
  display: flex;
  flex-wrap: wrap;
  gap: 0.375rem;
}

.deeds .ghost { margin-inline-start: auto; }

.title {
  display: flex;
  align-items: center;
  justify-content: space-between;
  gap: 0.5rem;
}

.title h3 {
  flex: 1;
  margin: 0;
}

.title label {
  padding-block: 0.25rem;
  font: 700 1.1rem/1.3 var(--font-heading);
}

.thumbnail {
  display: block;
  width: 100%;
  border-radius: 8px;
  background: var(--paper);
  box-shadow: 0 0 0 1px rgb(70 45 10 / 0.15);
}

.paint { fill: var(--crayon); }

.hard {
  fill: var(--hard);
  opacity: 0.3;
}

@media (width < 56rem) {
  .shelf-room {
    grid-template: "shelf" "earlier" "booklet" / minmax(0, 1fr);
    margin-top: 0.5rem;
  }
}
