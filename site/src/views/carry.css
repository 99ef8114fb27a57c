.carry {
  display: grid;
  grid-template-columns: 1fr auto;
  align-items: center;
  gap: 0.25rem;
  padding-top: 0.6rem;
  border-top: 1px solid var(--border);
  outline: none;
}

p { margin: 0; line-height: 1.2; }
strong { font: 700 1.7rem/1 var(--font-heading); }
small { color: var(--muted-foreground); }
.measured { color: var(--measured-text); }

form { display: flex; flex-direction: row; gap: 0.25rem; }
form :global(input) { width: 3.25rem; }
.link { grid-column: 1 / -1; justify-self: start; }
