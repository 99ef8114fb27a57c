.gauge {
  display: grid;
  grid-template-columns: 10.5rem 1fr;
  align-items: center;
  gap: 0.75rem;
  padding-top: 0.6rem;
  border-top: 1px solid var(--border);
}

.tick { stroke: #3b8148; stroke-width: 2.6; }
.tick[data-feel="very_light"] { stroke: #a5bfd6; }
.tick[data-feel="light"] { stroke: #5f9bb5; }
.tick[data-feel="heavy"] { stroke: #d9a62e; }
.tick[data-feel="very_heavy"] { stroke: #d9694a; }
text { font-size: 14px; text-anchor: middle; fill: var(--muted-foreground); }
.other { fill: var(--muted-foreground); opacity: 0.6; }
.hub { fill: #c9a24b; stroke: var(--foreground); stroke-width: 2; }

/* The needle overshoots a little, as a real balance does. */
.needle { fill: var(--foreground); transition: rotate 0.5s cubic-bezier(0.3, 1.6, 0.5, 1); }

p { margin: 0; line-height: 1.2; }
strong { display: block; font: 700 1.7rem/1 var(--font-heading); }
small { color: var(--muted-foreground); }

@media (prefers-reduced-motion: reduce) {
  .needle { transition: none; }
}
