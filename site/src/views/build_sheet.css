header { display: flex; flex-flow: row wrap; align-items: start; justify-content: space-between; gap: 0.5rem; }
h2 { font-size: 1.6rem; overflow-wrap: anywhere; }
h3 { margin: 0 0 0.2rem; font-size: 0.9rem; }
p { margin: 0; }

.build-sheet :global(td) { height: auto; padding-block: 0.25rem; }
.build-sheet :global(td:first-child) { font-weight: 600; }
.findings { display: flex; flex-wrap: wrap; gap: 0.75rem 3rem; }
.findings section { display: block; }
.controls { display: flex; flex-wrap: wrap; align-items: start; gap: 0.5rem; }
.fields label:last-child { flex: 1 1 16rem; }

.notes { min-height: 3rem; white-space: pre-wrap; overflow-wrap: anywhere; }
.signatures { display: flex; gap: 2rem; margin-top: 2rem; }
.signatures span { flex: 1; border-top: 1px solid; }

@media screen {
  .build-sheet { width: min(66rem, 100vw - 1.5rem); max-width: none; }
  .build-sheet :global(th) { line-height: 1.2; white-space: normal; }
  .on-paper { display: none; }
}

@media print {
  .controls { display: none; }
  .build-sheet, .build-sheet :global(table) { font-size: 9pt; }
  .build-sheet :global(:is(th, td)) { min-width: 0; padding-inline: 0.2rem; line-height: 1.2; white-space: normal; }

  /* "Finished added weight" takes two lines, since on one it would make every club's row wrap. */
  .build-sheet :global(th:nth-child(6)) { width: calc(6em + 0.4rem); }

  /* The order has to share the page, so a sheet that has one is set closer. */
  .priced, .priced :global(:is(table, th)) { font-size: 8pt; }
  .priced :global(:is(th, td)) { height: auto; padding-block: 0.12rem; }
  .priced .findings { display: grid; gap: 0.2rem; }
  .priced .findings section { display: flex; flex-flow: row wrap; align-items: baseline; gap: 0 1.25rem; }
  .priced h3 { margin: 0; font-size: 9pt; }
  .priced .notes { min-height: 1.5rem; }
  .priced .signatures { margin-top: 1.2rem; }
}
