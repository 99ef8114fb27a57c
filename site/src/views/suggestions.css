.suggestions { display: grid; grid-template-columns: minmax(0, 1fr); gap: 0.25rem; outline: none; }
.suggestions :global([role="tabpanel"]) { display: grid; gap: 0.5rem; margin: 0; padding: 0; }
header { display: flex; flex-wrap: wrap; align-items: center; justify-content: space-between; gap: 0 1rem; }

p { margin: 0; color: var(--muted-foreground); }
.diagnosis strong { color: var(--uncovered-text); }
.nothing { padding: 2rem 1rem; border: 1px dashed var(--input); border-radius: 12px; text-align: center; }

ul {
  display: grid;
  grid-template-columns: repeat(auto-fit, minmax(15rem, 1fr));
  gap: 0.75rem;
  margin: 0;
  padding: 0;
}

li {
  display: flex;
  flex-direction: column;
  margin: 0;
  padding: 0.7rem 0.85rem;
  border: 1px solid var(--border);
  border-radius: 12px;
  background: var(--card);
}

li:hover, li:focus-within { border-color: var(--primary); }
h3 { margin: 0; font: 600 0.95rem/1.3 var(--font-sans); }
small { color: var(--muted-foreground); }
footer { display: flex; flex-wrap: wrap; align-items: center; justify-content: space-between; margin-top: auto; padding-top: 0.4rem; }
.charge { margin-inline: auto 0.6rem; padding-inline-start: 0.4rem; font-weight: 600; white-space: nowrap; }
.outcome strong { font: 700 1.3rem/1 var(--font-heading); color: var(--primary-text); }
