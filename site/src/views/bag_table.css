.bag {
  display: grid;
  grid-template-columns: minmax(0, 1fr);
  align-content: start;
  gap: 0.5rem;
  padding: 0.85rem 1.1rem;
  border: 1px solid var(--border);
  border-radius: 14px;
  background: var(--background);
}

.bag :global(td) { height: auto; padding-block: 0.35rem; }
.bag :global(tr:has([aria-current="true"])) { --row-background: color-mix(in srgb, var(--primary) 10%, var(--background)); }

header, label { display: flex; flex-wrap: wrap; align-items: center; justify-content: space-between; gap: 0.5rem; }
select { width: auto; }
p { margin: 0; }

small { color: var(--muted-foreground); }
.link { font-weight: 600; }
.build { margin-inline-start: 0.5rem; white-space: normal; }
.measured, .measured small { color: var(--measured-text); }
.step { display: inline-block; min-width: 2.9rem; }
.note { margin-inline-end: 0.4rem; font-weight: 600; }
.hole { color: var(--uncovered-text); }
.twin { color: var(--doubled-text); }
.price { display: inline-block; min-width: 2.2rem; }
.due { font-weight: 700; color: var(--primary-text); }

.beam {
  position: relative;
  display: inline-block;
  width: 4.5rem;
  height: 0.7rem;
  margin-inline-end: 0.6rem;
  background:
    linear-gradient(var(--input), var(--input)) center / 100% 1px no-repeat,
    linear-gradient(var(--input), var(--input)) center / 1px 100% no-repeat;
}

.beam span {
  position: absolute;
  width: 0.7rem;
  height: 0.7rem;
  border-radius: 50%;
  background: #c9a24b;
  translate: -50%;
}

/* Prices take a column, so where there's little room the others give some up. */
.priced { container-type: inline-size; }

@container (max-width: 56rem) {
  .priced .beam { display: none; }
  .priced :is(.build, .note) { display: block; margin: 0; }
}

@container (36rem < width <= 56rem) {
  .priced .distance small { display: block; }
  .priced :global(:is(th, td):not(:first-child)) { padding-inline-start: 0; }
}
