.measured { display: grid; gap: 0.5rem; outline: none; }

ul {
  display: grid;
  grid-template-columns: repeat(auto-fit, minmax(17rem, 1fr));
  gap: 0.5rem 0.75rem;
  margin: 0;
  padding: 0;
}

li {
  display: flex;
  align-items: center;
  gap: 0.25rem;
  margin: 0;
  padding: 0.4rem 0.5rem 0.4rem 0.75rem;
  border: 1px solid var(--measured-edge);
  border-radius: 10px;
  background: var(--measured-fill);
}

li div { display: grid; flex: 1; line-height: 1.25; }
small { color: var(--muted-foreground); }
.input { flex: none; width: 5.25rem; padding-inline-end: 0.5rem; }
.input :global(input) { min-width: 0; padding-inline-end: 0.1rem; font-size: 1rem; font-weight: 700; text-align: end; }
