.order { display: grid; grid-template-columns: minmax(0, 1fr); gap: 0.4rem; }
.order :global(:is(th, td)) { min-width: 0; }
.step { display: inline-block; white-space: normal; }
.summary { display: flex; flex-wrap: wrap; align-items: center; gap: 0.4rem 1.25rem; }
p { margin: 0; }

@media (min-width: 40rem) {
  .order :global(.work) { width: 100%; max-width: none; white-space: normal; }
}

@media print {
  .order :global(td:first-child) { white-space: nowrap !important; }
}
