.masthead {
  display: flex;
  flex-wrap: wrap;
  align-items: center;
  gap: 0.5rem;
  padding: 0.6rem max(1.25rem, 50% - 48.75rem);
  border-bottom: 2px solid #c9a24b;
  background: #0f241c;
  color: #f6f3ea;
}

.masthead > button { border-color: transparent; background: #24483a; }
.masthead > button:hover { filter: brightness(1.15); }
.masthead > .start { background: #ffd166; color: #0f241c; }

h1 { display: flex; align-items: center; gap: 0.5rem; margin: 0 auto 0 0; font-size: 1.4rem; }
h1 :global(svg) { color: #ffd166; }

main {
  display: grid;
  grid-template-columns: minmax(0, 1fr);
  gap: 1.1rem 1.25rem;
  max-width: 100rem;
  margin: 0 auto;
  padding: 0.9rem 1.25rem 3rem;
}

.overview { display: grid; grid-template-columns: minmax(0, 1fr); gap: 0.75rem; }

aside {
  display: grid;
  grid-template-columns: minmax(0, 1fr);
  gap: 0.75rem;
  align-self: start;
  padding: 0.85rem 1rem;
  border: 1px solid var(--border);
  border-radius: 14px;
  background: var(--card);
}

/* The workbench stays beside the fairway, so that a change can be watched as it's made. */
@media (min-width: 70rem) {
  main { grid-template-columns: minmax(0, 1fr) 22rem; grid-template-rows: auto 1fr; }

  aside {
    position: sticky;
    top: 0.75rem;
    grid-area: 1 / 2 / span 2;
    max-height: calc(100dvh - 1.5rem);
    overflow-y: auto;
  }
}

@media (max-width: 40rem) {
  .masthead, main { padding-inline: 0.75rem; }
  .masthead { gap: 0.25rem; }
  .masthead > button :global(svg) { display: none; }
  .masthead > button { padding-inline: 0.6rem; }
  .masthead > .start { margin-inline-start: auto; }
  h1 { flex-basis: calc(100% - 6rem); font-size: 1.25rem; }
}
