.masthead {
  display: flex;
  flex-wrap: wrap;
  align-items: center;
  gap: 0.5rem;
  padding: 0.6rem max(1.25rem, 50% - 48.75rem);
  border-bottom: 2px solid #c9a24b;
  background: #0f241c;
  color: #f6f3ea;
}

h1 { display: flex; align-items: center; gap: 0.5rem; margin: 0 auto 0 0; font-size: 1.4rem; }
h1 :global(svg) { color: #ffd166; }

main {
  display: grid;
  grid-template-columns: minmax(0, 1fr);
  gap: 1.1rem 1.25rem;
  max-width: 100rem;
  margin: 0 auto;
  padding: 0.9rem 1.25rem 3rem;
}

.overview { display: grid; grid-template-columns: minmax(0, 1fr); gap: 0.75rem; }
