/* The picture is always at dusk, so its colors don't follow the page's light or dark mode. */
.fairway {
  --gold: #ffd166;
  --chalk: #eaf4ee;
  --grass: #4da35c;
  --coral: #ff7a59;
  position: relative;
  container-type: inline-size;
  margin: 0;
  overflow: hidden;
  border-radius: 14px;
  background: #0f241c;
  color: #b4c9bd;
}

.scoreboard { display: flex; gap: 1.4rem; margin: 0; padding: 0.7rem 1rem 0; background: #0d2435; }
.scoreboard div { display: block; }
dt { font-size: 0.72rem; color: #b4c9bd; }
dd { margin: 0; font: 700 1.45rem/1.1 var(--font-heading); color: var(--chalk); }
.uncovered dd { color: var(--coral); }
.doubled dd { color: #a9b8ff; }

/* In a wide picture, no flight reaches this corner of the sky. */
@container (min-width: 760px) {
  .scoreboard { position: absolute; background: none; }
}

svg { display: block; width: 100%; user-select: none; }
text { text-anchor: middle; font-size: 13px; fill: var(--chalk); }

.yardage { font-size: 11px; fill: #8fa99a; }
.track { fill: #1d392d; }
.reach { fill: var(--grass); }
.zone.uncovered rect { fill: var(--coral); }
.zone.doubled rect { fill: url(#hatching); }
.zone .on-grass { opacity: 0.8; }
.zone.doubled .on-grass { opacity: 0.55; }
.zone text { font-size: 12px; font-weight: 700; fill: white; }
.flag { fill: var(--gold); stroke: var(--gold); stroke-width: 1.5; stroke-linejoin: round; }

.trace, .label { color: var(--chalk); }
.trace.measured, .label.measured { color: var(--gold); }
.trace circle { fill: currentColor; transition: cx 0.3s; }
.trace path {
  fill: none;
  stroke: currentColor;
  stroke-width: 1.3;
  opacity: 0.6;
  transition: d 0.3s, stroke-width 0.2s, opacity 0.2s;
  animation: fly 0.9s ease-out;
}
.trace.measured path { stroke-width: 2; opacity: 0.95; }
.trace.selected path { stroke-width: 3.5; opacity: 1; filter: drop-shadow(0 0 5px currentColor); }
.trace.leaving { color: var(--coral); }

.former { opacity: 0.7; }
.former :is(circle, path) { fill: none; stroke: var(--chalk); stroke-width: 1.3; stroke-dasharray: 3 2; }
.former text { font-style: italic; stroke: #0f241c; stroke-width: 3; paint-order: stroke; }

.preview { color: #6dffc4; }
.preview path { fill: none; stroke: currentColor; stroke-width: 3; stroke-dasharray: 8 5; transition: d 0.3s; }
.preview circle { fill: currentColor; }
.preview text { text-anchor: start; font-weight: 700; fill: currentColor; stroke: #0f241c; stroke-width: 4; paint-order: stroke; }

@keyframes fly {
  from { stroke-dasharray: 0 1; }
  to { stroke-dasharray: 1 1; }
}

.label path { fill: none; stroke: currentColor; opacity: 0.7; }
.label { cursor: pointer; }
.label rect { fill: transparent; }
.label:hover rect { fill: #1d392d; }
.label.selected rect { fill: currentColor; }
.label.selected text { fill: #0f241c; }
.label text { fill: currentColor; }
.label .mark { font-size: 14px; font-weight: 700; }

figcaption {
  display: flex;
  flex-wrap: wrap;
  gap: 0.25rem 1.1rem;
  margin: 0;
  padding: 0.4rem 1rem 0.7rem;
  font-size: 0.75rem;
  color: inherit;
}
.units { margin-inline-start: auto; }
.key { display: inline-flex; align-items: center; gap: 0.4rem; }
.key::before { content: ""; width: 1.1rem; height: 0.6rem; }
.key.measured::before { height: 3px; background: var(--gold); }
.key.estimated::before { height: 1px; background: var(--chalk); }
.key.own::before { width: 0.75rem; height: 0.75rem; border: 1px dashed var(--chalk); border-radius: 50%; }
.key.covered::before { background: var(--grass); }
.key.uncovered::before { background: var(--coral); }
.key.doubled::before { background: repeating-linear-gradient(135deg, #a9b8ff 0 2px, #3f4fa8 2px 4px); }

@media (prefers-reduced-motion: reduce) {
  .trace path, .trace circle, .preview path { animation: none; transition: none; }
}
