.page {
  padding: 0 1rem 1rem;
}

.masthead {
  display: flex;
  flex-wrap: wrap;
  align-items: center;
  gap: 0.5rem 1rem;
  max-width: 70.5rem;
  margin-inline: auto;
  padding-block: 1rem;
}

.name {
  display: flex;
  flex: 1 1 15rem;
  align-items: center;
  gap: 0.75rem;
}

.name img {
  flex: none;
  width: 2.75rem;
  height: 2.75rem;
}

.name h1 { font-size: 1.5rem; }

.name p {
  margin: 0;
  color: var(--muted-foreground);
  font-size: 0.875rem;
}

.masthead :global([role="tab"]) {
  justify-content: center;
  min-width: 5.5rem;
  font-size: 1.05rem;
  font-weight: 600;
}

main :global([role="tabpanel"]) {
  margin: 0;
  padding: 0;
}

@media (width < 40rem) {
  .name h1 { font-size: 1.25rem; }
  .name p { font-size: 0.75rem; }

  .masthead :global([role="tablist"]),
  .masthead :global([role="tab"]) {
    flex: 1 1 100%;
    order: 1;
  }

  .masthead :global([role="tab"]) {
    min-width: 0;
    padding-inline: 0;
  }
}

@media print {
  .page { padding: 0; }

  .page:has(:global(#printout)) > :global(:not(#printout)) { display: none; }
}
