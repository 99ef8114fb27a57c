.bill {
  display: flex;
  flex-flow: row wrap;
  align-items: center;
  gap: 0.4rem 1.25rem;
  padding: 0.5rem 0.85rem;
  border: 1px solid var(--border);
  border-radius: 12px;
  background: var(--card);
}

dl { display: flex; flex: 1 1 auto; flex-wrap: wrap; gap: 0.4rem 1.5rem; margin: 0; }
dl div { display: block; }
dt { font-size: 0.75rem; color: var(--muted-foreground); }
dd { margin: 0; line-height: 1.5rem; }
dd span { white-space: nowrap; }
.total strong { font: 700 1.45rem/1 var(--font-heading); color: var(--primary-text); }

label { display: flex; align-items: center; gap: 0.5rem; }
.input { flex: none; width: 5.5rem; }
.input :global(input) { min-width: 0; font-size: 1rem; }

p { margin: 0; color: var(--muted-foreground); }
.hint { flex: 1 1 16rem; }
.overrun { font-weight: 700; color: var(--uncovered-text); }

/* The button stays where it is when the total goes over the budget. */
@media (min-width: 40rem) {
  .bill > :is(.overrun, .at-home) { order: 1; flex-basis: 100%; }
}

@media screen and (max-width: 40rem) {
  dl { flex-basis: 100%; justify-content: space-between; column-gap: 0.75rem; }
  dd span { display: block; }
  button { flex-basis: 100%; }
}
