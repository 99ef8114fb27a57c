.rack { display: grid; gap: 0.5rem; outline: none; }
header { display: flex; align-items: center; justify-content: space-between; gap: 0.5rem; }
p { margin: 0; }
select { width: auto; }

.places { display: grid; grid-template-columns: repeat(7, minmax(0, 1fr)); gap: 0.25rem; }
.place { min-width: 0; min-height: 2rem; padding: 0; border-radius: 8px; font-weight: 600; }
.place.measured { border-color: var(--measured-edge); background: var(--measured-fill); }
.place.free { border: 1px dashed var(--input); background: none; box-shadow: none; }

/* The widest mark and its padlock have to fit side by side on a phone. */
.place:has(.padlock) { gap: 1px; font-size: 0.8rem; }
.padlock { display: flex; }
.padlock :global(svg) { width: 0.65rem; height: 0.65rem; stroke-width: 3; }

.place[aria-pressed="true"] {
  border-color: var(--primary);
  background: var(--primary);
  color: var(--primary-foreground);
}
