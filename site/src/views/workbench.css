.workbench { display: grid; grid-template-columns: minmax(0, 1fr); gap: 0.35rem; outline: none; }
header, footer { display: flex; align-items: center; justify-content: space-between; min-height: 2rem; }

.part select { grid-area: 1 / 2; }
.part, .slider { display: grid; align-items: center; gap: 0.5rem; font-weight: 500; }
.part { grid-template-columns: 3rem minmax(0, 1fr); }
.slider { grid-template-columns: 3rem minmax(0, 1fr) 4.75rem; }
select, .slider input { width: 100%; }

.reading { display: grid; line-height: 1.1; text-align: end; white-space: nowrap; }
small { font-size: 0.72rem; font-weight: 400; color: var(--muted-foreground); }
