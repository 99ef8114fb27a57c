@import "stet/look";

@palette { color: #1c6b45; gray: warm }

:root {
  --font-heading: "Iowan Old Style", "Palatino Linotype", Palatino, Georgia, serif;
  --paper: light-dark(#f6f3ea, #111513);
  --measured-fill: light-dark(#fdf1cf, #332a12);
  --measured-edge: light-dark(#e6cb82, #66531f);
  --measured-text: light-dark(#7a5600, #ffd166);
  --uncovered-text: light-dark(#b93815, #ff9478);
  --doubled-text: light-dark(#3f4fa8, #a9b8ff);
}

@media screen {
  html, body { background: var(--paper); }
}

h2 { margin: 0; font-family: var(--font-heading); font-size: 1.3rem; }

/* A section's heading has its explanation beside it. */
hgroup { display: flex; flex-flow: row wrap; align-items: baseline; gap: 0 0.75rem; }
hgroup p { margin: 0; color: var(--muted-foreground); }

/* On the right, a toast would cover the workbench. */
.toasts { --toasts-inset: auto auto 1rem 1rem; }

/* The look prints an open dialog in place of the page, but a `display` of ours overrides that. */
@media print {
  :has(> dialog[open]) > :not(dialog) { display: none !important; }
}
